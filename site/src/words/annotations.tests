import ../rules/clues { verdict }
import ../rules/conversation { replay }
import ../rules/customers { Customer }
import ../rules/marks/holds { holds_on }
import ../rules/marks/slips { times_made }
import ../rules/moves { Move, Record, Turn }
import ../rules/policy { Condition, Remedy }
import ../rules/reactions { is_owed_reason }
import ../rules/samples { talk_with }
import ../rules/transcript { known_clues }

fn all_notes(talk: Conversation) -> List<Note> {
  var notes = List<Note>()
  for at in 0..talk.lines.size { notes += notes_on(talk, at) }

  notes
}

fn margin(customer: Customer, turns: [Turn]) -> List<Text> {
  all_notes(talk_with(customer, turns)).map(note => "{note.title}. {note.detail}")
}

test "asking again after she dodged a question isn't a repeat, but asking a third time is" {
  expect margin(:marion, [
    [:ask(:why_hurry)],
    [:acknowledge(:apologize), :ask(:why_hurry)],
    [:ask(:why_hurry)],
  ])
    == [
      "Too soon. She won't confide in you until you've said sorry.",
      "Found her hurry. She would never have volunteered this.",
      "Repeated question. She answered this in turn 2.",
    ]
}

test "a promise that couldn't be kept is told apart from one that merely wasn't" {
  turn: Turn = [:assure(:find_sale), :assure(:put_right), :refuse(:kindly)]
  expect margin(:jo, [turn]) == [
    "Promise broken. It couldn't be kept: there was no sale to find.",
    "Promise broken. It couldn't be kept: policy allows no remedy.",
    "Kind, but unexplained. You never told her the rule that left you nothing to offer.",
    "Refused on a guess. Policy allows no remedy, but you didn't know that yet.",
  ]
  expect margin(:ines, [turn]) == [
    "Promise broken. It was among the gift sales, where you never looked.",
    "Promise broken. She left with nothing.",
    "Wrongly refused. You sent her away, though policy let you help.",
  ]
}

test "each repeat, rash offer and broken promise that costs marks has a note" (
  customer: Customer,
  turns: List<Turn>,
) {
  talk = talk_with(customer, turns + [[:ring_up, :refuse(:kindly)]])
  titles = all_notes(talk).map(note => note.title)
  expect titles.count(it => it == "Repeated question") == times_made(talk, :repeat)
  expect titles.count(it => it == "Promise broken") == times_made(talk, :broken_promise)
  expect titles.count(it => it is "Offer against policy" | "Unchecked offer")
    == times_made(talk, :rash_offer)
  expect not titles.has("Promise open")
}

test "a promise that couldn't be kept is pointed out even if it was withdrawn" {
  (quick, right) = (Pledge.assurance(:be_quick), Pledge.assurance(:put_right))
  expect margin(:dot, [
    [:assure(:be_quick), :assure(:put_right)],
    [:withdraw(quick), :withdraw(right)],
  ])
    == [
      "Promise withdrawn. You took it back or replaced it.",
      "Promise withdrawn. It couldn't be kept: policy allows no remedy.",
    ]
}

fn reasons_broken(talk: Conversation) -> List<Text> {
  all_notes(talk).filter(note => note.title == "Promise broken").map(note => note.detail)
}

// With so few kinds of turn, promises often run out, are made again and are walked out on.
table Step  | moves: Turn {
  promise   | [:assure(:be_quick)]
  take_back | [:withdraw(:assurance(:be_quick))]
  soothe    | [:acknowledge(:apologize)]
  chat      | [:ask(:how_paid)]
  annoy     | [:snap(:calm_down)]
}

test "each broken promise to be quick is blamed on its deadline only if that passed" (
  customer: Customer,
  steps: List<Step>,
) {
  var talk = talk_with(customer, [Step.promise.moves] + steps.map(step => step.moves))
  while not talk.is_over() { talk.take_turn(Step.annoy.moves) }

  broken = ledger(talk.lines).filter(promise => promise.status == :broken)
  expect reasons_broken(talk) == broken.map(promise => {
    deadline = promise.turn + 3
    if talk.lines.any(line => line.reaction == :overdue and line.turn == deadline) {
      "You had until turn {deadline} to finish, and you didn't."
    } else {
      "She walked out before you could keep it."
    }
  })
}

test "in the turn of the deadline, whichever came first broke the promise" {
  start: List<Turn> = [[:assure(:be_quick)], [:ask(:how_paid)], [:ask(:when_bought)]]
  ran_out = talk_with(:ines, start + [[:ask(:what_happened)]])
  expect ran_out.ending() == :walked_out
  expect reasons_broken(ran_out) == ["You had until turn 4 to finish, and you didn't."]

  cut_short = talk_with(:ines, start + [[:snap(:accuse)]])
  expect cut_short.turns_taken() == 4
  expect reasons_broken(cut_short) == ["She walked out before you could keep it."]
}

test "a second promise to be quick doesn't share the first one's note" {
  talk = talk_with(:marion, [
    [:acknowledge(:apologize), :assure(:be_quick)],
    [:ask(:how_paid)],
    [:ask(:when_bought)],
    [:ask(:what_happened)],
    [:assure(:be_quick), :snap(:accuse), :snap(:calm_down)],
  ])
  expect reasons_broken(talk) == [
    "You had until turn 4 to finish, and you didn't.",
    "She walked out before you could keep it.",
  ]
}

test "a flat refusal is called rude, even after the real reason" {
  expect margin(:dot, [[:ask(:what_happened), :explain(:defective), :refuse(:flatly)]]) == [
    "Gave a reason. This rule really does stand in her way.",
    "Right, but rude. You had to refuse, but not like that.",
  ]
}

test "a flat refusal is called rude, even when she could have been helped" {
  expect margin(:marion, [[:refuse(:flatly)]]) == [
    "Rude. This brushes her off, without a word of regret.",
    "Wrongly refused. You sent her away, though policy let you help.",
  ]
}

test "a line is called rude just when it costs marks for rudeness" (
  customer: Customer,
  turns: List<Turn>,
  manner: Manner,
) {
  talk = talk_with(customer, turns + [[:refuse(manner)]])
  var total = 0
  for at, line in talk.lines {
    count = notes_on(talk, at).count(note => note.title.lower_ascii().contains("rude"))
    expect count == if line.move is some(:snap(_) | :refuse(:flatly)) { 1 } else { 0 }
    total += count
  }

  expect total == times_made(talk, :rudeness)
}

test "a true rule isn't praised as a reason if it has nothing to do with what she asked for" {
  expect margin(:tamsin, [[:check(:bench), :explain(:base_failed)]])
    == ["Beside the point. This rule has no bearing on a refund, which is what she asked for."]
  expect margin(:priya, [[:ask(:when_bought), :explain(:within_30_days)]])
    == ["Beside the point. This rule has no bearing on a replacement, which is what she asked for."]
}

test "a rule is a reason for going back on an offer too" {
  turns: List<Turn> = [[:offer(:spare_base), :check(:bench), :explain(:base_failed)]]
  expect margin(:marion, turns).last() == "Gave a reason. This rule really does stand in her way."
}

test "an offer doesn't make a reason of a rule that was explained before it" {
  expect margin(:tamsin, [
    [:acknowledge(:apologize), :check(:bench), :explain(:base_failed)],
    [:offer(:spare_base), :refuse(:kindly)],
  ]).first()
    == "Beside the point. This rule has no bearing on a refund, which is what she asked for."
}

test "an offer doesn't make a reason of a rule that it doesn't depend on" {
  expect margin(:tamsin, [[:offer(:repair), :check(:bench), :explain(:base_failed)]]).last()
    == "Beside the point. This rule has no bearing on a refund, which is what she asked for."
}

fn notes_but_promises(talk: Conversation, at: Size) -> List<Note> {
  notes_on(talk, at).filter(note => not note.title.starts_with("Promise "))
}

test "no later move changes the notes on a line, except what became of its promise" (
  customer: Customer,
  earlier: Turn,
  later: Turn,
) {
  // With these look-ups, she follows most of the rules that her kettle fails.
  inquiry: Turn = [:acknowledge(:apologize), :ask(:when_bought), :check(:bench)]
  for rule in Condition.all {
    before = talk_with(customer, [inquiry + [:explain(rule)] + earlier])
    for remedy in Remedy.all {
      var after = copy before
      after.take_turn([Move.offer(remedy)] + later)
      for at in 0..before.lines.size {
        expect notes_but_promises(after, at) == notes_but_promises(before, at)
      }
    }
  }
}

test "before any offer, a rule is praised just when it's the reason that she was waiting for" (
  drawn: Facts,
  condition: Condition,
) {
  // She has to stay for all the look-ups.
  facts = Facts { ..drawn, patience: 12 }
  record = Record.all.first_where(it => it.lists == facts.purchase.payment) else panic("no record")
  inquiry: Turn = [
    :ask(:when_bought),
    :ask(:how_paid),
    :search(record),
    :check(:bench),
    :check(:shelf),
  ]
  talk = replay(facts, [inquiry + [:explain(condition)]])

  at = inquiry.size
  has_answered_her =
    is_owed_reason(facts, talk.lines[..at]) and not is_owed_reason(facts, talk.lines[..at + 1])
  expect notes_on(talk, at).any(note => note.tone == :success) == has_answered_her
}

test "a kind refusal with its reason is praised, unless a jab came before it" {
  refusal: Turn = [:ask(:what_happened), :explain(:defective), :refuse(:kindly)]
  expect margin(:dot, [refusal]).last()
    == "A kind no. You told her why, and you let her down gently."
  expect margin(:dot, [[:snap(:blame_receipt)], refusal]).last()
    == "Kind, but too late. You told her why, but you had already offended her."
}

fn heading_for_dot(turns: [Turn]) -> Text {
  talk = talk_with(:dot, turns)
  headline(talk, talk.ending() else panic("she is still at the desk")).title
}

test "any broken promise takes the place of a kind no, but not of a worse refusal" {
  promise = each(Move.offer(:credit), :assure(:be_quick), :assure(:find_sale), :assure(:put_right))

  // Three more turns go by, which breaks a promise to be quick.
  wait: List<Turn> = [
    [:acknowledge(:apologize), :ask(:what_happened), :explain(:defective)],
    [promise],
    [:ask(:why_hurry), :acknowledge(:acknowledge_hurry)],
    [:ask(:how_paid)],
    [:ask(:when_bought)],
  ]
  expect heading_for_dot(wait + [[:refuse(:kindly)]]) == "Kind, but a promise was broken"
  expect heading_for_dot(wait + [[:refuse(:flatly)]]) == "Right, but rude"
  expect heading_for_dot(wait + [[:snap(:accuse), :refuse(:kindly)]]) == "Kind, but too late"
  expect heading_for_dot([[:assure(:put_right), :refuse(:kindly)]]) == "Kind, but unexplained"
}

test "a promise that was kept leaves a kind no as it is" {
  promises: Turn = [:assure(:be_quick), :assure(:find_sale), :search(:cards)]
  refusal: Turn = [:ask(:what_happened), :explain(:defective), :refuse(:kindly)]
  expect heading_for_dot([promises, refusal]) == "A kind no"
}

test "just a lucky refusal is called a guess, and each reason on the receipt has a note" (
  customer: Customer,
  turns: List<Turn>,
  manner: Manner,
) {
  talk = talk_with(customer, turns + [[:refuse(manner)]])
  purchase = talk.facts.purchase
  for at, line in talk.lines {
    known = known_clues(talk.lines[..at])
    is_lucky = line.move is some(:refuse(_))
      and purchase.allows_nothing()
      and Remedy.all.any(remedy => verdict(purchase, known, remedy) == :unchecked)
    expect notes_on(talk, at).any(note => note.title == "Refused on a guess") == is_lucky
  }

  titles = all_notes(talk).map(note => note.title)
  for hold in holds_on(talk) {
    expect match hold {
      :no_courtesy => titles.any(it => it is "Rude" | "Right, but rude" | "Repeated question")
      :guessed_refusal => titles.has("Refused on a guess")
      :guessed_remedy => titles.has("Served on a guess")
      :broken_word => titles.has("Promise broken")
    }
  }
}
