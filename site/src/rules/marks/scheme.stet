// How a finished conversation is marked, out of 100. Each file in this folder builds on those
// before it: the figures here, then the slips and the overspend, the skills, the holds and the
// total. Their claims are worded in the terms that terms.stet defines.

pub const full_marks = 100
pub const pass_mark = 50
pub const held_total = pass_mark - 1

pub table Skill | label: Str      | available: Int {
  outcome       | "Outcome"       | 40
  cost          | "Cost"          | 15
  understanding | "Understanding" | 15
  courtesy      | "Courtesy"      | 15
  promises      | "Promises"      | 15
}

// Each slip takes its penalty from one skill's marks, every time that it's made.
pub table Slip   | skill: Skill   | penalty: Size | label: Str {
  hurry_missed   | :understanding | 15            | "Never learned why she was hurrying"
  hurry_ignored  | :understanding | 5             | "Never acknowledged her hurry"
  no_reason      | :understanding | 15            | "Never gave her the real reason"
  no_apology     | :courtesy      | 5             | "Never said sorry"
  repeat         | :courtesy      | 5             | "Made her repeat herself"
  rudeness       | :courtesy      | 10            | "Was rude to her"
  rash_offer     | :promises      | 10            | "Offered what policy hadn't cleared"
  broken_promise | :promises      | 15            | "Broke a promise"
}

// Each of these keeps the total below a pass, whatever the skills add up to.
pub table Hold    | label: Str {
  no_courtesy     | "no marks for courtesy"
  guessed_refusal | "refused without checking"
  guessed_remedy  | "served without checking"
  broken_word     | "broke a promise to help"
}
