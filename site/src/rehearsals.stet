// What the views can read and change of the trainee's talks with the nine.
import ./rules/conversation { Conversation, replay }
import ./rules/customers { Customer }
import ./rules/moves { Turn }
import ./rules/progress { Progress }
import ./saving

pub fn progress_with(customer: Customer) -> Progress {
  saving.rehearsals.get(customer) else Progress {}
}

pub fn conversation_with(customer: Customer) -> Conversation {
  replay(customer.facts(), progress_with(customer).turns)
}

pub fn add_turn(customer: Customer, turn: Turn) {
  saving.change_rehearsal(customer, :turn, progress => progress.take_turn(customer.facts(), turn))
}

// Forgets all but the first `count` turns. The best marks stay.
pub fn rewind(customer: Customer, count: Size) {
  saving.change_rehearsal(customer, :rewind, progress => progress.turns.truncate(count))
}
