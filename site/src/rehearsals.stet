// The page's state, which the browser keeps between visits and shares among its tabs.
import storage
import ./rules/conversation { Conversation, replay }
import ./rules/customers { Customer }
import ./rules/moves { Turn }
import ./rules/progress { Progress }

live saved = storage.slot("rehearsals", Map<Customer, Progress>())

pub fn progress_with(customer: Customer) -> Progress { @saved.value.get(customer) else Progress {} }

pub fn conversation_with(customer: Customer) -> Conversation {
  replay(customer.facts(), progress_with(customer).turns)
}

pub fn catch_up() { @saved.read_again() }

pub fn add_turn(customer: Customer, turn: Turn) {
  @saved.change(all => all.get_or_insert(customer, Progress {}).take_turn(customer.facts(), turn))
}

// Forgets all but the first `count` turns. The best marks stay.
pub fn rewind(customer: Customer, count: Size) {
  @saved.change(all => all.get_or_insert(customer, Progress {}).turns.truncate(count))
}
