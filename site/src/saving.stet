// All that the browser keeps between visits and shares among its tabs, and what the page has to say
// when it can't. Calls run one way: from the views, through rehearsals.stet and shifts.stet, to
// this file, and from here to a keeper for each slot.
import storage
import tab
import ./keeper { Change, keeper }
import ./rules/customers { Customer }
import ./rules/progress { Progress }
import ./rules/shift { Logbook, Shift }
import ./rules/shift_code { Code }
import ./words/scripts { script_of }

pub type Rehearsals = Map<Customer, Progress>

// The shifts have a slot of their own, so a shift never touches the nine's.
pub type Slot = rehearsals | shifts

// `number` tells one from another, since the same loss can happen twice.
pub data Loss { key number: Int, name: Text, turns: Size }

// Each keeper needs its slot twice. It could open them itself, but Stet checks that old saves still
// open only where a slot's key is a constant. The area of the shifts outlasts a browser that's
// killed, which would otherwise be a way to unsay a turn.
live stored_rehearsals = storage.slot("rehearsals", Rehearsals())
live rehearsal_writer = storage.slot("rehearsals", Rehearsals(), shows_notice: false)
live stored_shifts = storage.slot("shifts", Logbook(), area: :unsent)
live shift_writer = storage.slot("shifts", Logbook(), area: :unsent, shows_notice: false)

live rehearsal_keeper = keeper(
  @stored_rehearsals,
  @rehearsal_writer,
  (all, customer) => all.get(customer),
  with_progress,
  on.loss: report_loss("your talk with {script_of(value.0).name}", value.1),
)

live shift_keeper = keeper(
  @stored_shifts,
  @shift_writer,
  (book, code) => book.find(code),
  with_shift,
  on.loss: report_loss("shift {value.0}", value.1),
)

// These include the changes that there has been no room for.
pub live rehearsals = @rehearsal_keeper.value
pub live logbook = @shift_keeper.value

pub var failures = 0
var is_dismissed = false
pub var losses = List<Loss>()
var loss_count = 0

live is_saved = @rehearsal_keeper.is_saved and @shift_keeper.is_saved
pub live warns_of_failure = not @is_saved and not @is_dismissed

fn with_progress(all: Rehearsals, customer: Customer, progress: Progress) -> Rehearsals {
  var changed = copy all
  changed[customer] = progress
  changed
}

fn with_shift(book: Logbook, _: Code, shift: Shift) -> Logbook {
  var changed = copy book
  changed.bring_up_to(shift)
  changed
}

pub fn change_rehearsal(customer: Customer, kind: Change, make_change: fn(edit Progress)) {
  @rehearsal_keeper.change(
    customer,
    kind,
    all => make_change(edit all.get_or_insert(customer, Progress {})),
  )
  save_all()
}

pub fn change_shift(code: Code, kind: Change, make_change: fn(edit Logbook)) {
  @shift_keeper.change(code, kind, make_change)
  save_all()
}

// A change to either slot saves what's waiting in both.
fn save_all() {
  @rehearsal_keeper.save()
  @shift_keeper.save()
  if @is_saved { return }

  @failures += 1
  @is_dismissed = false
}

// A tab that was frozen has missed the others' turns, and would forecast without them. So a desk
// draws this, which shows nothing, and reads its slot again whenever the tab is shown.
pub view CatchUp(slot: Slot) {
  task read_again {
    run while tab.visible

    match slot {
      :rehearsals => @rehearsal_keeper.catch_up()
      :shifts => @shift_keeper.catch_up()
    }
  }
}

pub fn dismiss_failure() { @is_dismissed = true }

fn report_loss(name: Str, turns: Size) {
  @loss_count += 1
  @losses.push(Loss { number: @loss_count, name, turns })
}

pub fn dismiss_loss(number: Int) { @losses.retain(it => it.number != number) }
