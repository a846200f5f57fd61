// How a finished conversation is marked, out of 100.
import ./clues { clue_for, finding, verdict }
import ./conversation { Conversation }
import ./overspend { overspend_on }
import ./policy { Condition, Remedy, depends_on }
import ./promises { ledger }
import ./transcript { gave_real_reason, has_reaction, known_clues }

pub const full_marks = 100
pub const pass_mark = 50
pub const held_total = pass_mark - 1

pub table Skill | label: Str      | available: Int {
  outcome       | "Outcome"       | 40
  cost          | "Cost"          | 15
  understanding | "Understanding" | 15
  courtesy      | "Courtesy"      | 15
  promises      | "Promises"      | 15
}

pub fn total_marks(talk: Conversation) -> Int {
  claim 0 <= result <= 100
  claim if talk.facts.purchase.allows_nothing() and is_courteous_refusal(talk) { result == 100 }

  // No amount of charm passes a trainee who sends away someone who could have been helped.
  claim if not talk.facts.purchase.allows_nothing() and talk.ending() is not some(:served(_)) {
    result < pass_mark
  }

  claim if has_broken_promise(talk) or has_overspent(talk) { result < 100 }

  // Nobody passes with no marks for courtesy, on a guess, or by breaking a promise to help. Anyone
  // else gets what they earned.
  spec earned = Skill.all.sum(skill => marks_for(talk, skill))
  spec must_fail = marks_for(talk, :courtesy) == 0
    or spoke_a_guess(talk)
    or rang_up_a_guess(talk)
    or went_back_on_help(talk)
  claim result == if must_fail { min(earned, 49) } else { earned }

  // Whoever passes by refusing had found out something that rules out every remedy.
  claim if result >= pass_mark and talk.ending() is some(:refused(_)) { found_grounds(talk) }

  // The receipt has a reason to give just when the total isn't the sum of the skills.
  claim holds_on(talk).is_empty() == (result == earned)

  if holds_on(talk).is_empty() { sum_of_skills(talk) } else { held_total }
}

fn sum_of_skills(talk: Conversation) -> Int { Skill.all.sum(skill => marks_for(talk, skill)) }

// Each of these keeps the total below a pass, whatever the skills add up to.
pub table Hold    | label: Str {
  no_courtesy     | "no marks for courtesy"
  guessed_refusal | "refused without checking"
  guessed_remedy  | "served without checking"
  broken_word     | "broke a promise to help"
}

// Why the total is lower than the sum of the skills. A sum that fails by itself isn't held.
pub fn holds_on(talk: Conversation) -> List<Hold> {
  if sum_of_skills(talk) <= held_total { return [] }

  Hold.all.filter(hold => match hold {
    :no_courtesy => marks_for(talk, :courtesy) == 0
    :guessed_refusal => is_guessed_refusal(talk)
    :guessed_remedy => not left_unchecked(talk).is_empty()
    :broken_word => ledger(talk.lines)
      .any(it => it.status == :broken and it.pledge is :remedy(_) | :assurance(:put_right))
  })
}

pub fn is_guessed_refusal(talk: Conversation) -> Bool {
  claim result == spoke_a_guess(talk)
  claim if talk.ending() is some(:refused(_)) { result == not found_grounds(talk) }

  if talk.ending() is not some(:refused(_)) { return false }

  known = known_clues(talk.lines[..talk.lines.size - 1])
  Remedy.all.any(remedy => verdict(talk.facts.purchase, known, remedy) is not :forbidden(_))
}

// If she was served, the conditions of her remedy that still showed as unchecked at the till.
pub fn left_unchecked(talk: Conversation) -> List<Condition> {
  claim result.is_empty() == not rang_up_a_guess(talk)

  some(:served(remedy)) = talk.ending() else return []
  known = known_clues(talk.lines[..talk.lines.size - 1])
  Condition.all.filter(
    it => depends_on(remedy, it) and finding(talk.facts.purchase, known, it) is none
  )
}

// She was told the real reason and refused kindly. Nobody was rude to her, made her repeat herself,
// offered her what she couldn't have or broke a promise.
spec fn is_courteous_refusal(talk: Conversation) -> Bool {
  talk.ending() == :refused(:kindly)
    and (any line in talk.lines {
      line.reaction is :understood(:on_record | :defective | :within_year)
    })
    and (every line in talk.lines { line.reaction is not :offended(_) | :repeated(_) })
    and (every line in talk.lines { line.move is not some(:offer(_)) })
    and not has_broken_promise(talk)
}

// When the refusal was spoken, some remedy still showed as "Allowed" or "Unchecked".
spec fn spoke_a_guess(talk: Conversation) -> Bool {
  any at, line in talk.lines {
    line.reaction is :left(:refused(_))
      and (any remedy: Remedy {
        verdict(talk.facts.purchase, known_clues(talk.lines[..at]), remedy) is :allowed | :unchecked
      })
  }
}

// She was served a remedy that still showed as "Unchecked" as it was rung up.
spec fn rang_up_a_guess(talk: Conversation) -> Bool {
  any at, line in talk.lines {
    line.reaction is :left(:served(remedy))
      and verdict(talk.facts.purchase, known_clues(talk.lines[..at]), remedy) == :unchecked
  }
}

spec fn found_grounds(talk: Conversation) -> Bool {
  any condition: Condition {
    condition.is_essential()
      and not talk.facts.purchase.meets(condition)
      and (any line in talk.lines { line.reaction.reveals(clue_for(condition)) })
  }
}

pub spec fn has_broken_promise(talk: Conversation) -> Bool {
  any promise in ledger(talk.lines) { promise.status == :broken }
}

// Any promise but one to be quick or to find the sale has ended broken.
spec fn went_back_on_help(talk: Conversation) -> Bool {
  any promise in ledger(talk.lines) {
    promise.status == :broken and promise.pledge is not :assurance(:be_quick | :find_sale)
  }
}

spec fn has_overspent(talk: Conversation) -> Bool {
  talk.ending() is some(:served(given))
    and talk.facts.best_remedy() is some(best)
    and talk.facts.purchase.cost(given) > talk.facts.purchase.cost(best)
}

spec fn is_share_of_cost(talk: Conversation, marks: Int) -> Bool {
  some(:served(given)) = talk.ending() else return false
  best = talk.facts.best_remedy() else return false
  (paid, cheapest) = (talk.facts.purchase.cost(given), talk.facts.purchase.cost(best))
  marks * paid <= 15 * cheapest < (marks + 1) * paid
}

pub fn marks_for(talk: Conversation, skill: Skill) -> Int {
  claim 0 <= result <= skill.available
  claim if talk.facts.purchase.allows_nothing() and is_courteous_refusal(talk) {
    result == skill.available
  }

  claim if skill == :promises and has_broken_promise(talk) { result == 0 }

  // The wrong outcome earns nothing for itself or for cost. The right one earns all of both, except
  // that an overspend earns 15 times the cheapest cost over the cost paid, rounded down.
  spec is_right = talk.ending() is some(:served(_))
    or (talk.ending() is some(:refused(_)) and talk.facts.purchase.allows_nothing())
  claim if skill == :outcome {
    result == if is_right { 40 } else { 0 }
  }

  claim if skill == :cost and not has_overspent(talk) {
    result == if is_right { 15 } else { 0 }
  }

  claim if skill == :cost and has_overspent(talk) { is_share_of_cost(talk, result) }

  claim if skill == :courtesy {
    result == max(
      0,
      15
        - 10 * times_made(talk, :rudeness)
        - 5 * times_made(talk, :repeat)
        - 5 * times_made(talk, :no_apology),
    )
  }

  claim if skill == :promises and not has_broken_promise(talk) {
    result == max(0, 15 - 10 * times_made(talk, :rash_offer))
  }

  match skill {
    :outcome => if is_right_outcome(talk) { 40 } else { 0 }
    :cost => cost_marks(talk)
    else => max(0, skill.available - Slip.all.sum(slip => marks_lost(talk, slip, skill)))
  }
}

pub fn is_right_outcome(talk: Conversation) -> Bool {
  match talk.ending() {
    some(:served(_)) => true
    some(:refused(_)) => talk.facts.purchase.allows_nothing()
    else => false
  }
}

// A remedy that costs twice as much as the best one earns half the marks.
fn cost_marks(talk: Conversation) -> Int {
  claim 0 <= result <= 15
  claim if has_overspent(talk) { result < 15 }

  if not is_right_outcome(talk) { return 0 }
  some(:served(given)) = talk.ending() else return 15
  (paid, excess) = (talk.facts.purchase.cost(given), overspend_on(talk))
  if excess == 0 { 15 } else { 15 * (paid - excess) / paid }
}

// Each slip takes its penalty from one skill's marks, every time that it's made.
pub table Slip   | skill: Skill   | penalty: Size | label: Str {
  hurry_missed   | :understanding | 15            | "Never learned why she was hurrying"
  hurry_ignored  | :understanding | 5             | "Never acknowledged her hurry"
  no_reason      | :understanding | 15            | "Never gave her the real reason"
  no_apology     | :courtesy      | 5             | "Never said sorry"
  repeat         | :courtesy      | 5             | "Made her repeat herself"
  rudeness       | :courtesy      | 10            | "Was rude to her"
  rash_offer     | :promises      | 10            | "Offered what policy hadn't cleared"
  broken_promise | :promises      | 15            | "Broke a promise"
}

fn marks_lost(talk: Conversation, slip: Slip, skill: Skill) -> Int {
  if slip.skill == skill { slip.penalty * times_made(talk, slip) } else { 0 }
}

pub fn times_made(talk: Conversation, slip: Slip) -> Size {
  claim if talk.facts.purchase.allows_nothing() and is_courteous_refusal(talk) { result == 0 }
  claim if slip == :broken_promise and has_broken_promise(talk) { result > 0 }

  lines = talk.lines

  // Her hurry shows which remedy suits her. When there is none, the reason is what she needs.
  can_help = not talk.facts.purchase.allows_nothing()
  has_confided = has_reaction(lines, :answered(:why_hurry))
  match slip {
    :hurry_missed => once_if(can_help and not has_confided)
    :hurry_ignored =>
      once_if(can_help and has_confided and not has_reaction(lines, :soothed(:acknowledge_hurry)))
    :no_reason => once_if(not can_help and not gave_real_reason(talk.lines))
    :no_apology => once_if(not said_sorry(talk))
    :repeat => lines.count(line => line.reaction is :repeated(_))
    :rudeness => lines.count(line => line.reaction is :offended(_) | :left(:refused(:flatly)))
    :rash_offer => count_rash_offers(talk)
    :broken_promise => ledger(lines).count(promise => promise.status == :broken)
  }
}

fn once_if(has_happened: Bool) -> Size {
  if has_happened { 1 } else { 0 }
}

// A kind refusal has an apology in it.
fn said_sorry(talk: Conversation) -> Bool {
  has_reaction(talk.lines, :soothed(:apologize)) or talk.ending() == :refused(:kindly)
}

fn count_rash_offers(talk: Conversation) -> Size {
  claim if (every line in talk.lines { line.move is not some(:offer(_)) }) { result == 0 }
  claim result == range_list(0, talk.lines.size).count(at => is_marked_rash(talk, at))

  var count = 0
  for at in 0..talk.lines.size {
    if talk.offer_verdict(at) is some(:forbidden(_) | :unchecked) { count += 1 }
  }

  count
}

pub spec fn is_marked_rash(talk: Conversation, at: Int) -> Bool {
  0 <= at < talk.lines.size and talk.offer_verdict(at) is some(:forbidden(_) | :unchecked)
}
