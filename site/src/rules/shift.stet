// What is saved about each shift. As with the nine, only the trainee's turns are kept. The fields
// are private, and nothing here takes a turn away, so no other file can unsay one.
import json { Json }
import ./conversation { Conversation, replay }
import ./moves { Turn }
import ./shift_code { Code }
import ./strangers { Stranger, deal, shift_size }

// A customer's position in line, from 0.
pub type Place = Int where 0 <= it < shift_size

// `turns` has a list for each place. `moved_on` counts the customers whose last words have been
// dismissed, by "Next customer" or "Read your report".
pub type Shift { pub readonly code: Code, turns: [List<Turn>; 6], moved_on: Int }
pub Shift is Json

pub data Visit { stranger: Stranger, talk: Conversation }

// All that the page can see of a shift.
pub type Stage = serving(place: Place, visit: Visit) | finished(List<Visit>)

pub fn Shift.new(code: Code) -> Shift {
  Shift { code, turns: [[], [], [], [], [], []], moved_on: 0 }
}

pub fn Shift.stage(self) -> Stage uses nothing {
  // Nobody is seen until those before her have left, and the report waits for all six.
  claim match result {
    :serving(place, visit) =>
      is_visit(self, place, visit) and (every earlier in 0..place { has_left(self, earlier) })
    :finished(visits) => visits.size == 6
      and (every place, visit in visits { is_visit(self, place, visit) and visit.talk.is_over() })
  }

  // She stays just until she has left and the trainee has moved on.
  claim match result {
    :serving(place, visit) =>
      place <= max(0, @moved_on) and (place >= @moved_on or not visit.talk.is_over())
    :finished(_) => @moved_on >= 6
  }

  var visits = List<Visit>()
  for place, stranger in deal(@code) {
    visit = Visit { stranger, talk: replay(stranger.facts, @turns[place]) }
    if place >= @moved_on or not visit.talk.is_over() { return :serving(place, visit) }
    visits.push(visit)
  }

  :finished(visits)
}

spec fn is_visit(shift: Shift, place: Int, visit: Visit) -> Bool {
  visit.stranger == deal(shift.code)[place]
    and visit.talk == replay(deal(shift.code)[place].facts, shift.turns[place])
}

spec fn has_left(shift: Shift, place: Int) -> Bool {
  replay(deal(shift.code)[place].facts, shift.turns[place]).is_over()
}

spec fn is_listening(shift: Shift, place: Place) -> Bool {
  shift.stage() is :serving(at, visit) and at == place and not visit.talk.is_over()
}

// `place` is the customer whom the turn was built for. Another tab may have finished with her
// since, and then nobody hears it.
fn Shift.say(edit self, place: Place, turn: Turn) -> Bool {
  is_heard = @stage() is :serving(at, visit) and at == place and not visit.talk.is_over()
  if is_heard { @turns[place].push(turn) }
  is_heard
}

fn Shift.move_on(edit self, place: Place) {
  if @stage() is :serving(at, visit) and at == place and visit.talk.is_over() {
    @moved_on = place + 1
  }
}

// The shifts with a turn said, in the order of their first turns.
pub type Logbook { pub readonly shifts: List<Shift> = [] }
  // No turn is ever unsaid, even by a method that's added later.
  claim every method { keeps_all_said(old self, self) }

pub Logbook is Json

spec fn keeps_all_said(before: Logbook, after: Logbook) -> Bool {
  before.shifts.size <= after.shifts.size
    and (every at, shift in before.shifts {
      after.shifts[at].code == shift.code
        and (every place in 0..6 {
          after.shifts[at].turns[place].starts_with(shift.turns[place])
        })
    })
}

pub fn Logbook.new() -> Logbook { Logbook {} }

pub fn Logbook.find(self, code: Code) -> Shift? { @shifts.first_where(it => it.code == code) }

// A shift that hasn't been begun is one with no turns.
pub fn Logbook.shift(self, code: Code) -> Shift { @find(code) else Shift(code) }

pub fn Logbook.say(edit self, code: Code, place: Place, turn: Turn) {
  // The customer whom it was built for hears it, if she is still at the desk. Nobody else does.
  spec before = (old self).shift(code)
  claim every at in 0..6 {
    @shift(code).turns[at]
      == if at == place and is_listening(before, place) {
        before.turns[at] + [turn]
      } else {
        before.turns[at]
      }
  }

  claim @shift(code).moved_on == before.moved_on
  claim every other: Code { other == code or @shift(other) == (old self).shift(other) }

  if @shifts.find_where(it => it.code == code) is some(at) {
    _ = @shifts[at].say(place, turn)
    return
  }

  var begun = Shift(code)
  if begun.say(place, turn) { @shifts.push(begun) }
}

// Calls whoever is behind the customer at `place`, if she has left and nobody has done so yet.
pub fn Logbook.move_on(edit self, code: Code, place: Place) {
  claim every any_code: Code { @shift(any_code).turns == (old self).shift(any_code).turns }

  if @shifts.find_where(it => it.code == code) is some(at) { @shifts[at].move_on(place) }
}

// Takes in a later state of one shift, which has all of the turns that are logged for it.
pub fn Logbook.bring_up_to(edit self, later: Shift) {
  require every place in 0..6 {
    later.turns[place].starts_with(@shift(later.code).turns[place])
  }

  claim @shift(later.code) == later
  claim every other: Code {
    other == later.code or @shift(other) == (old self).shift(other)
  }

  if @shifts.find_where(it => it.code == later.code) is some(at) {
    @shifts[at] = later
  } else {
    @shifts.push(later)
  }
}
