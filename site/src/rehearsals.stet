// The page's state. Only the trainee's turns are kept, and each conversation is replayed from them.
import ./rules/conversation { Conversation, replay }
import ./rules/customers { Customer }
import ./rules/moves { Turn }

var turns = Map<Customer, List<Turn>>()

pub fn conversation_with(customer: Customer) -> Conversation {
  replay(customer.facts(), @turns.get(customer) else [])
}

pub fn take_turn(customer: Customer, turn: Turn) { @turns.get_or_insert(customer, []).push(turn) }
