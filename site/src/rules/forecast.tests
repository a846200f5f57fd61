import ./customers { Customer }
import ./moves { Record, Turn }
import ./policy { Remedy }
import ./samples { sorry, talk_with }

const learn_need: Turn = [sorry, :ask(:why_hurry), :ask(:what_needed)]

// Her patience now, and the least and the most that she could be left with.
fn figures(customer: Customer, said: [Turn], turn: Turn) -> (Int, Int, Int) {
  told = forecast(talk_with(customer, said), turn)
  (told.now, told.least, told.most)
}

test "patience stops at 12 after each move, and not just at the end of the turn" {
  expect figures(:marion, [], [sorry, :assure(:be_quick), :check(:shelf)]) == (9, 10, 10)
  expect figures(:marion, [], [:check(:shelf), sorry, :assure(:be_quick)]) == (9, 11, 11)
}

test "finishing costs no wait, and beats a promise to be quick that would run out" {
  said: List<Turn> = [[sorry, :assure(:be_quick)], [:ask(:what_happened)], [:ask(:when_bought)]]
  expect figures(:marion, said, [:ask(:how_paid)]) == (9, 5, 5)
  expect figures(:marion, said, [:ask(:how_paid), :refuse(:kindly)]) == (9, 9, 9)
}

test "every search looks alike until the payment is learned" {
  search = Move.search(Record.all[each(0..3)])
  expect figures(:marion, [], [search]) == (9, 5, 6)
  expect figures(:marion, [], [:ask(:how_paid), search]) == (9, 5, 6)

  left = if search == :search(:cards) { 4 } else { 3 }
  expect figures(:marion, [[:ask(:how_paid)]], [search]) == (7, left, left)
}

test "a hint narrows nothing, but a second look has only one cost" {
  expect figures(:marion, [[:search(:members)]], [:search(:cards)]) == (5, 1, 2)
  expect figures(:marion, [[:search(:members)]], [:search(:members)]) == (5, 1, 1)
}

test "an offer doesn't show what she needs, or whether she can have what she asked for" {
  for remedy in Remedy.all { expect figures(:marion, [], [:offer(remedy)]) == (9, 5, 9) }

  expect figures(:marion, [learn_need], [:offer(:refund), :ring_up]) == (10, 10, 10)
  expect figures(:marion, [learn_need], [:offer(:repair)]) == (10, 7, 7)
  expect figures(:marion, [learn_need], [:offer(:credit)]) == (10, 8, 10)
  expect figures(:marion, [learn_need, [:ask(:when_bought)]], [:offer(:credit)]) == (9, 7, 7)
}

test "a rule doesn't show what an earlier move of the same turn would find out" {
  limit = Move.explain(:within_30_days)
  expect figures(:marion, [], [limit]) == (9, 6, 6)
  expect figures(:marion, [], [:ask(:when_bought), limit]) == (9, 6, 7)
  expect figures(:marion, [[:ask(:when_bought)]], [limit]) == (7, 5, 5)
}

test "a walkout is certain only if no unlearned fact could prevent it" {
  talk = talk_with(:beatrix, [])
  expect forecast(talk, [:check(:bench)]).walkout() == :ruled_out
  expect forecast(talk, [:search(:cards)]).walkout() == :possible
  expect forecast(talk, [:check(:bench), :search(:cards)]).walkout() == :certain
}

// The proofs cover only calls that return.
test "saying a turn leaves her within its forecast" (customer: Customer, turns: List<Turn>) {
  var talk = talk_with(customer, [])
  for turn in turns {
    moves = turn[..min(turn.size, 3)]
    told = forecast(talk, moves)
    var after = talk
    after.take_turn(moves)
    expect told.now == talk.patience() and told.least <= after.patience() <= told.most
    expect told.walkout() != if after.ending() == :walked_out { :ruled_out } else { :certain }

    // A last turn is unsaid, so that the conversation gets somewhere.
    if not after.is_over() { talk = after }
  }
}
