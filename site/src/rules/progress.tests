import json
import ./customers { Customer }

test "the best mark is the highest total of any finished try" (
  customer: Customer,
  tries: List<List<Turn>>,
) {
  facts = customer.facts()
  var progress = Progress {}, totals = List<Int>()
  for turns in tries {
    progress.turns.clear()
    for turn in turns { progress.take_turn(facts, turn) }

    talk = replay(facts, turns)
    if talk.is_over() { totals.push(total_marks(talk)) }
    expect progress.best_marks == totals.max()

    // Another tab's turns aren't kept if she had already left.
    expect progress.turns == turns[..talk.turns_taken()]
  }
}

test "any turns read back as they were saved" (progress: Progress) {
  expect json.decode<Progress>(json.encode(progress)) == progress
}
