import ./conversation { replay }
import ./customers { Customer }
import ./marks/total { total_marks }
import ./strangers { numbered_shifts }

test "each of the nine can be served for full marks, three moves at a time" {
  for customer in Customer.all {
    turns = model_turns(customer.facts())
    talk = replay(customer.facts(), turns)
    expect turns.all(turn => 1 <= turn.size <= 3)
    expect talk.turns_taken() == turns.size
    expect total_marks(talk) == 100
  }
}

test "every stranger can be served for full marks, with no unchecked rule or wasted move" {
  for stranger in numbered_shifts(1000).flat_map(six => six) {
    turns = model_turns(stranger.facts)
    talk = replay(stranger.facts, turns)
    expect turns.all(turn => 1 <= turn.size <= 3)
    expect talk.turns_taken() == turns.size
    expect total_marks(talk) == 100
    expect talk.lines.all(line => line.reaction is not :unfounded(_) | :irrelevant(_) | :held_out)
  }
}

test "the old hand looks at the shelf before passing over a cheaper replacement" {
  purchase = Purchase { price: 50, days_old: 9, payment: :card, is_in_stock: false }
  turns = model_turns(Facts { purchase, asks_for: :refund, goal: :one_visit, patience: 4 })
  expect turns[2..4] == [[:search(:cards), :check(:bench), :check(:shelf)], [:offer(:refund)]]
}

test "for the nine, the old hand looks at the shelf only for Inês" {
  expect Customer.all.filter(it => model_turns(it.facts()).any(turn => turn.has(:check(:shelf))))
    == [:ines]
}
