// What is saved about each shift. As with the nine, only the trainee's turns are kept. The fields
// are private, and nothing here takes a turn away, so no other file can unsay one.
import json { Json }
import ./conversation { Conversation, replay }
import ./moves { Turn }
import ./shift_code { Code }
import ./strangers { Stranger, deal, shift_size }

// A customer's position in line, from 0.
pub type Place = Int where 0 <= it < shift_size

// `turns` has a list for each place. `moved_on` counts the customers whose last words have been
// dismissed, by "Next customer" or "Read your report".
pub type Shift { pub readonly code: Code, turns: [List<Turn>; 6], moved_on: Int }
pub Shift is Json

pub data Visit { stranger: Stranger, talk: Conversation }

// All that the page can see of a shift.
pub type Stage = serving(place: Place, visit: Visit) | finished(List<Visit>)

pub fn Shift.new(code: Code) -> Shift {
  Shift { code, turns: [[], [], [], [], [], []], moved_on: 0 }
}

pub fn Shift.stage(self) -> Stage uses nothing {
  var visits = List<Visit>()
  for place, stranger in deal(@code) {
    visit = Visit { stranger, talk: replay(stranger.facts, @turns[place]) }
    if place >= @moved_on or not visit.talk.is_over() { return :serving(place, visit) }
    visits.push(visit)
  }

  :finished(visits)
}

// `place` is the customer whom the turn was built for. Another tab may have finished with her
// since, and then nobody hears it.
fn Shift.say(edit self, place: Place, turn: Turn) -> Bool {
  is_heard = @stage() is :serving(at, visit) and at == place and not visit.talk.is_over()
  if is_heard { @turns[place].push(turn) }
  is_heard
}

fn Shift.move_on(edit self, place: Place) {
  if @stage() is :serving(at, visit) and at == place and visit.talk.is_over() {
    @moved_on = place + 1
  }
}

// The shifts with a turn said, in the order of their first turns.
pub type Logbook { pub readonly shifts: List<Shift> = [] }
pub Logbook is Json

pub fn Logbook.new() -> Logbook { Logbook {} }

pub fn Logbook.shift(self, code: Code) -> Shift {
  @shifts.first_where(it => it.code == code) else Shift(code)
}

pub fn Logbook.say(edit self, code: Code, place: Place, turn: Turn) {
  if @shifts.find_where(it => it.code == code) is some(at) {
    _ = @shifts[at].say(place, turn)
    return
  }

  var begun = Shift(code)
  if begun.say(place, turn) { @shifts.push(begun) }
}

// Calls whoever is behind the customer at `place`, if she has left and nobody has done so yet.
pub fn Logbook.move_on(edit self, code: Code, place: Place) {
  if @shifts.find_where(it => it.code == code) is some(at) { @shifts[at].move_on(place) }
}
