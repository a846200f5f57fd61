// The saved shifts. They have a slot of their own, so a shift never touches the nine's.
import storage
import ./keeper { keeper }
import ./rules/moves { Turn }
import ./rules/shift { Logbook, Place, Shift, Stage }
import ./rules/shift_code { Code }

// This area outlasts a browser that's killed, which would otherwise be a way to unsay a turn.
live stored = storage.slot("shifts", Logbook(), area: :unsent)
live writer = storage.slot("shifts", Logbook(), area: :unsent, shows_notice: false)
live saved = keeper(@stored, @writer, find_shift, with_shift, code => "shift {code}")

pub live is_saved = @saved.is_saved

fn find_shift(book: Logbook, code: Code) -> Shift? {
  book.shifts.first_where(it => it.code == code)
}

fn with_shift(book: Logbook, _: Code, shift: Shift) -> Logbook {
  var changed = copy book
  changed.bring_up_to(shift)
  changed
}

// The shifts with a turn said, the last begun first.
pub live begun = @saved.value.shifts.reversed()

pub fn stage_of(code: Code) -> Stage { @saved.value.shift(code).stage() }

pub fn catch_up() { @saved.catch_up() }
pub fn save() { @saved.save() }

pub fn say(code: Code, place: Place, turn: Turn) {
  @saved.change(code, 1, book => book.say(code, place, turn))
}

pub fn move_on(code: Code, place: Place) {
  @saved.change(code, 0, book => book.move_on(code, place))
}
