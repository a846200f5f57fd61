// What the views can read and change of the trainee's shifts.
import ./rules/moves { Turn }
import ./rules/shift { Place, Stage }
import ./rules/shift_code { Code }
import ./saving

// The shifts with a turn said, the last begun first.
pub live begun = saving.logbook.shifts.reversed()

pub fn stage_of(code: Code) -> Stage { saving.logbook.shift(code).stage() }

pub fn say(code: Code, place: Place, turn: Turn) {
  saving.change_shift(code, :turn, book => book.say(code, place, turn))
}

pub fn move_on(code: Code, place: Place) {
  saving.change_shift(code, :move_on, book => book.move_on(code, place))
}
