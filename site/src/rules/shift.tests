import json

const sorry: Turn = [:acknowledge(:apologize)]
const refusal: Turn = [:refuse(:kindly)]

// Says each customer's turns to her, and moves on from her if she has left.
pub fn work(edit book: Logbook, code: Code, turns_for_each: [List<Turn>]) {
  for place, turns in turns_for_each {
    for turn in turns { book.say(code, place, turn) }
    book.move_on(code, place)
  }
}

fn summary(book: Logbook, code: Code) -> Text {
  match book.shift(code).stage() {
    :serving(place, visit) => "place {place}, turn {visit.talk.turns_taken()}"
    :finished(visits) => "finished with {visits.size}"
  }
}

test "she stays at the desk, even after she has left, until the trainee moves on" {
  var book = Logbook()
  book.say("A", 0, sorry)
  book.move_on("A", 0)
  expect summary(book, "A") == "place 0, turn 1"
  book.say("A", 0, refusal)
  book.say("A", 1, sorry)
  expect summary(book, "A") == "place 0, turn 2"
  book.move_on("A", 0)
  expect summary(book, "A") == "place 1, turn 0"
}

test "a turn or a press that was meant for someone who has gone does nothing" {
  var book = Logbook()
  work(edit book, "A", [[refusal]])
  book.say("A", 0, sorry)
  expect summary(book, "A") == "place 1, turn 0"
  book.say("A", 1, refusal)
  book.move_on("A", 0)
  expect summary(book, "A") == "place 1, turn 1"
}

test "a shift is logged at its first turn, and keeps that position" {
  var book = Logbook()
  book.move_on("C", 0)
  book.say("C", 1, sorry)
  for code in ["7", "007", "7"] { book.say(Code(code), 0, sorry) }
  expect book.shifts.map(it => it.code) == ["7", "007"]
  expect summary(book, "7") == "place 0, turn 2" and summary(book, "007") == "place 0, turn 1"
}

test "saved text that claims to have moved on can't skip anyone" {
  book = json.decode<Logbook>(`{"shifts":[{"code":"A","turns":[[],[],[],[],[],[]],"moved_on":6}]}`)
  expect summary(book, "A") == "place 0, turn 0"
}

// Each press comes from a tab that's up to date, or is one customer behind or ahead.
type Press = apologize | refuse | move_on
type Drift = Int where -1 <= it <= 1

test "a shift agrees with a plain model, whatever is pressed in whichever tab" (
  presses: List<(Press, Drift)>,
  done_before: Place,
) {
  var book = Logbook(), place = Int(done_before), said = List.filled(6, List<Turn>())
  for at in 0..place { said[at].push(refusal) }
  work(edit book, "A", said[..place])

  for (press, drift) in presses {
    meant_for = Place.of(place + drift) else continue
    has_left = replay(deal("A")[meant_for].facts, said[meant_for]).is_over()
    if press == :move_on {
      book.move_on("A", meant_for)
      if drift == 0 and has_left { place += 1 }
    } else {
      turn = if press == :refuse { refusal } else { sorry }
      book.say("A", meant_for, turn)
      if drift == 0 and not has_left { said[place].push(turn) }
    }

    expect book.shift("A").turns[..] == said
    expect summary(book, "A")
      == if place == 6 { "finished with 6" } else { "place {place}, turn {said[place].size}" }
    expect json.decode<Logbook>(json.encode(book)) == book
  }
}
