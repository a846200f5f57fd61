// The saved shifts. They have a slot of their own, so a shift never touches the nine's.
import storage
import ./rules/moves { Turn }
import ./rules/shift { Logbook, Place, Stage }
import ./rules/shift_code { Code }

// This area outlasts a browser that's killed, which would otherwise be a way to unsay a turn.
live saved = storage.slot("shifts", Logbook(), area: :unsent)

// The shifts with a turn said, the last begun first.
pub live begun = @saved.value.shifts.reversed()

pub fn stage_of(code: Code) -> Stage { @saved.value.shift(code).stage() }

pub fn catch_up() { @saved.read_again() }

pub fn say(code: Code, place: Place, turn: Turn) {
  @saved.change(book => book.say(code, place, turn))
}

pub fn move_on(code: Code, place: Place) { @saved.change(book => book.move_on(code, place)) }
