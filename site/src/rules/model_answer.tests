import ./conversation { replay }
import ./customers { Customer }
import ./marks { total_marks }

test "every customer can be served for full marks, three moves at a time" {
  for customer in Customer.all {
    turns = model_turns(customer.facts())
    talk = replay(customer.facts(), turns)
    expect turns.all(turn => 1 <= turn.size <= 3)
    expect talk.turns_taken() == turns.size
    expect total_marks(talk) == 100
  }
}
