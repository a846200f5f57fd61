// The page's state, which the browser keeps between visits and shares among its tabs.
import storage
import ./keeper { keeper }
import ./rules/conversation { Conversation, replay }
import ./rules/customers { Customer }
import ./rules/moves { Turn }
import ./rules/progress { Progress }
import ./words/scripts { script }

type Rehearsals = Map<Customer, Progress>

live stored = storage.slot("rehearsals", Rehearsals())
live writer = storage.slot("rehearsals", Rehearsals(), shows_notice: false)

live saved = keeper(
  @stored,
  @writer,
  (all, customer) => all.get(customer),
  with_progress,
  customer => "your talk with {script(customer).name}",
)

pub live is_saved = @saved.is_saved

fn with_progress(all: Rehearsals, customer: Customer, progress: Progress) -> Rehearsals {
  var changed = copy all
  changed[customer] = progress
  changed
}

pub fn progress_with(customer: Customer) -> Progress { @saved.value.get(customer) else Progress {} }

pub fn conversation_with(customer: Customer) -> Conversation {
  replay(customer.facts(), progress_with(customer).turns)
}

pub fn catch_up() { @saved.catch_up() }
pub fn save() { @saved.save() }

pub fn add_turn(customer: Customer, turn: Turn) {
  @saved.change(
    customer,
    1,
    all => all.get_or_insert(customer, Progress {}).take_turn(customer.facts(), turn),
  )
}

// Forgets all but the first `count` turns. The best marks stay.
pub fn rewind(customer: Customer, count: Size) {
  @saved.change(customer, 0, all => all.get_or_insert(customer, Progress {}).turns.truncate(count))
}
