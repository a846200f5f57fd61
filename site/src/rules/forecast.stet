// What a turn would do to her patience, as far as the trainee's notes can tell. Trying it on her
// real facts would give them away for nothing, since the right search costs less than a wrong one.
// So it's tried on every customer who fits the notes.
import ./clues { Clue }
import ./conversation { Conversation, patience_after }
import ./facts { Facts, Goal, Patience }
import ./moves { Move }
import ./policy { Cause, Part, Payment, Purchase }
import ./transcript { Line }

// `least` and `most` differ only if the turn's cost depends on a fact that hasn't been learned.
pub data Forecast { now: Patience, least: Patience, most: Patience }

pub type Walkout = ruled_out | possible | certain

pub fn Forecast.walkout(self) -> Walkout {
  if @most == 0 { :certain } else if @least == 0 { :possible } else { :ruled_out }
}

pub fn forecast(talk: Conversation, moves: [Move]) -> Forecast uses nothing {
  claim result.now == talk.patience()

  // The range covers everyone who fits the notes, and is no wider than that takes.
  claim every other: Facts {
    if fits(talk.facts, talk.known(), other)
        and patience_after(other, talk.lines, moves) returns left {
      result.least <= left <= result.most
    }
  }

  claim is_possible(talk, moves, result.least) and is_possible(talk, moves, result.most)

  others = lookalikes(talk.facts, talk.known())
  outcomes = others.map(it => patience_after(it, talk.lines, moves))
  prove every other: Facts {
    if fits(talk.facts, talk.known(), other)
        and patience_after(other, talk.lines, moves) returns left {
      outcomes.has(left)
    }
  } by {
    spec twin = if talk.known().has(:age) { other } else { typical(other) }
    prove others.has(twin)
    if others.find(twin) is some(at) {
      prove patience_after(others[at], talk.lines, moves) returns _
      prove patience_after(twin, talk.lines, moves) == outcomes[at]
    }

    exact_age_is_ignored(other, talk.lines, moves)
  }

  Forecast {
    now: talk.patience(),
    least: outcomes.min() else panic("somebody fits the notes"),
    most: outcomes.max() else panic("somebody fits the notes"),
  }
}

// Customers who share her learned facts, with every mix of the others.
fn lookalikes(facts: Facts, known: [Clue]) -> List<Facts> {
  claim every other: Facts { result.has(other) == is_lookalike(facts, known, other) }

  var found: List<Facts> = [facts]
  for at, clue in Clue.all {
    invariant every other: Facts {
      found.has(other) == is_lookalike(facts, known + Clue.all[at..], other)
    }

    spec before = found
    spec fixed = known + Clue.all[at..]
    spec rest = known + Clue.all[at + 1..]
    prove every it: Clue { fixed.has(it) == (rest.has(it) or it == clue) }
    if not known.has(clue) {
      prove not rest.has(clue)
      found = varied(found, clue)
      proof one_more_varied(facts, fixed, rest, clue, before, found)
    }
  }

  found
}

fn varied(found: [Facts], clue: Clue) -> List<Facts> {
  claim every other: Facts {
    result.has(other) == (any it in found { is_variation(it, clue, other) })
  }

  found.flat_map(it => variations(it, clue))
}

// The policy treats any age as it does one of these.
const typical_ages: List<u16> = [30, 90, 365, 366]

// Her facts, with each thing that this clue could turn out to show.
fn variations(facts: Facts, clue: Clue) -> List<Facts> {
  claim every other: Facts { result.has(other) == is_variation(facts, clue, other) }

  hers = facts.purchase
  purchases: List<Purchase> = match clue {
    :cause => Cause.all.map(cause => Purchase { ..hers, cause })
    :age => typical_ages.map(days_old => Purchase { ..hers, days_old })
    :payment => Payment.all.map(payment => Purchase { ..hers, payment })
    :sale => [true, false].map(is_on_record => Purchase { ..hers, is_on_record })
    :broken_part => Part.all.map(broken_part => Purchase { ..hers, broken_part })
    :stock => [true, false].map(is_in_stock => Purchase { ..hers, is_in_stock })
    :hurry => [hers]
    :goal => return Goal.all.map(goal => Facts { ..facts, goal })
  }

  purchases.map(purchase => Facts { ..facts, purchase })
}

spec fn is_possible(talk: Conversation, moves: [Move], left: Patience) -> Bool {
  any other: Facts {
    fits(talk.facts, talk.known(), other) and patience_after(other, talk.lines, moves) == left
  }
}

// The other customer is like her in all that the desk shows from the start, and in what's known.
spec fn fits(facts: Facts, known: [Clue], other: Facts) -> Bool {
  other.asks_for == facts.asks_for
    and other.patience == facts.patience
    and other.purchase.price == facts.purchase.price
    and (if known.has(:cause) { other.purchase.cause == facts.purchase.cause })
    and (if known.has(:age) { other.purchase.days_old == facts.purchase.days_old })
    and (if known.has(:payment) { other.purchase.payment == facts.purchase.payment })
    and (if known.has(:sale) { other.purchase.is_on_record == facts.purchase.is_on_record })
    and (if known.has(:broken_part) { other.purchase.broken_part == facts.purchase.broken_part })
    and (if known.has(:stock) { other.purchase.is_in_stock == facts.purchase.is_in_stock })
    and (if known.has(:goal) { other.goal == facts.goal })
}

spec fn is_lookalike(facts: Facts, known: [Clue], other: Facts) -> Bool {
  fits(facts, known, other) and (known.has(:age) or typical_ages.has(other.purchase.days_old))
}

spec fn is_variation(facts: Facts, clue: Clue, other: Facts) -> Bool {
  other == with_answer(facts, clue, other)
    and if clue == :age { typical_ages.has(other.purchase.days_old) }
}

// Her facts, but with what this clue would show about the other customer.
spec fn with_answer(facts: Facts, clue: Clue, other: Facts) -> Facts {
  hers = facts.purchase
  theirs = other.purchase
  purchase = match clue {
    :cause => Purchase { ..hers, cause: theirs.cause }
    :age => Purchase { ..hers, days_old: theirs.days_old }
    :payment => Purchase { ..hers, payment: theirs.payment }
    :sale => Purchase { ..hers, is_on_record: theirs.is_on_record }
    :broken_part => Purchase { ..hers, broken_part: theirs.broken_part }
    :stock => Purchase { ..hers, is_in_stock: theirs.is_in_stock }
    :hurry | :goal => hers
  }

  Facts { ..facts, purchase, goal: if clue == :goal { other.goal } else { facts.goal } }
}

// Varying one more clue brings in just those who differ from a lookalike in that clue.
proof fn one_more_varied(
  facts: Facts,
  fixed: [Clue],
  rest: [Clue],
  clue: Clue,
  before: [Facts],
  after: [Facts],
) {
  require not rest.has(clue)
  require every it: Clue { fixed.has(it) == (rest.has(it) or it == clue) }
  require every other: Facts { before.has(other) == is_lookalike(facts, fixed, other) }
  require every other: Facts {
    after.has(other) == (any it in before { is_variation(it, clue, other) })
  }

  claim every other: Facts { after.has(other) == is_lookalike(facts, rest, other) }

  prove every other: Facts { after.has(other) == is_lookalike(facts, rest, other) } by {
    prove every it in before {
      if is_variation(it, clue, other) { is_lookalike(facts, rest, other) }
    }

    prove if is_lookalike(facts, rest, other) {
      before.has(with_answer(other, clue, facts))
        and is_variation(with_answer(other, clue, facts), clue, other)
    }
  }
}

// Her facts, with the typical age that the policy treats as it does hers.
spec fn typical(facts: Facts) -> Facts {
  age = facts.purchase.days_old
  days_old: u16 = if age <= 30 {
    30
  } else if age <= 90 {
    90
  } else if age <= 365 {
    365
  } else {
    366
  }

  Facts { ..facts, purchase: Purchase { ..facts.purchase, days_old } }
}

proof fn exact_age_is_ignored(facts: Facts, earlier: [Line], moves: [Move]) {
  claim if patience_after(facts, earlier, moves) returns left
      and patience_after(typical(facts), earlier, moves) returns other_left {
    left == other_left
  }

  prove every at in 0..moves.size + 1 {
    if patience_after.given(facts, earlier, moves).reaches(at)
        and patience_after.given(typical(facts), earlier, moves).reaches(at) {
      patience_after.given(facts, earlier, moves).after(at).lines
        == patience_after.given(typical(facts), earlier, moves).after(at).lines
    }
  }
}
