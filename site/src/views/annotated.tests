import test_tabs { css }
import ../rules/customers { Customer }
import ../rules/moves { Move }
import ../rules/promises { ledger }
import ../rules/samples { sorry, talk_with }
import ./steps { debrief_of }

with test_tabs

test "each note stands beside its own line, under its own turn" {
  tab = debrief_of(:marion, [
    [:ask(:why_hurry), :snap(:calm_down), :acknowledge(:apologize)],
    [:offer(:refund), :withdraw(:remedy(:refund)), :refuse(:kindly)],
  ])
  expect tab.texts(css(".transcript h3, .trainee, .note b, .moral")) == [
    "Turn 1",
    "You: You seem pressed for time. Is there somewhere you need to be?",
    "Too soon",
    "You: I'm going to need you to calm down.",
    "Rude",
    "You: I'm sorry. A broken kettle is a real nuisance.",
    "Turn 2",
    "You: I can give you a full refund.",
    "Offer against policy",
    "Promise withdrawn",
    "You: I promised you a refund, and I have to take that back.",
    "You: I'm truly sorry. I wish I could help, but there's nothing I can offer you.",
    "Wrongly refused",
    "The cheapest permitted remedy that would satisfy her was a repair with a loan kettle, at $19.",
  ]
}

test "each wasted look-up and misplaced rule has its note, in order" {
  tab = debrief_of(:marion, [
    [sorry, :explain(:within_30_days), :search(:serials)],
    [:acknowledge(:thank), :search(:serials), :ask(:when_bought)],
    [:explain(:within_year), :refuse(:kindly)],
  ])
  expect tab.texts(css(".customer")).last()
    == "Marion: Nothing at all? You say it nicely, but I still don't see why."
  expect tab.texts(css(".note b"))
    == ["Unchecked rule", "Wrong record", "Looked twice", "Wrong rule", "Wrongly refused"]
  expect tab.is_visible("Left with 4") and tab.texts(css(".total b")) == ["30/100"]
}

test "an offer that she doesn't take is noted with why, and is no promise to ring up" {
  tab = debrief_of(:marion, [
    [sorry, :offer(:repair), :offer(:credit)],
    [:ring_up],
    [:refuse(:kindly)],
  ])
  expect tab.texts(css(".customer"))[2] == "Marion: No… no, that won't do. I have my reasons."
  expect tab.texts(css(".note b")) == [
    "Unchecked offer", "Not what she needed", "Unchecked offer", "She wanted a reason",
    "Nothing to ring up", "Wrongly refused",
  ]
  expect tab.is_visible("No promises.") and tab.texts(css(".total b")) == ["15/100"]
}

test "an allowed offer that's accepted and then refused is just a broken promise" {
  tab = debrief_of(:tamsin, [
    [sorry, :ask(:what_happened), :search(:cards)],
    [:offer(:refund), :refuse(:kindly)],
  ])
  expect tab.texts(css(".note")) == [
    "Promise broken You could have kept it, but she left without it.",
    "Wrongly refused You sent her away, though policy let you help.",
  ]
  expect tab.texts(css(".total b")) == ["15/100"]
}

type Moves = List<Move> where it.size <= 18

test "whatever was said, the debrief draws every note, and every promise as settled" (
  customer: Customer,
  moves: Moves,
) {
  set_time_limit(120s)

  // A refusal would cut most conversations short, so it's kept for the end.
  said: List<Move> =
    [Move.assure(:be_quick)] + moves.filter(move => move is not :refuse(_)) + [:refuse(:kindly)]
  turns: List<List<Move>> = said.chunks(3).map(turn => copy turn)
  talk = talk_with(customer, turns)
  tab = debrief_of(customer, turns)
  for at, line in talk.lines {
    // Her opening comes first, and each turn has a heading.
    notes = css(".transcript > :nth-child({2 + at + line.turn}) .note")
    expect tab.texts(notes) == notes_on(talk, at).map(note => "{note.title} {note.detail}")
  }

  statuses = tab.texts(css(".promise .badge")).map(it => it.lower_ascii())
  expect statuses == ledger(talk.lines).map(promise => copy promise.status.name)
  expect not statuses.is_empty() and not statuses.has("open")
}
