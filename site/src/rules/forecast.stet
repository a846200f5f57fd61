// What a turn would do to her patience, as far as the trainee's notes can tell. Trying it on her
// real facts would give them away for nothing, since the right search costs less than a wrong one.
// So it's tried on every customer who fits the notes.
import ./clues { Clue }
import ./conversation { Conversation, patience_after }
import ./facts { Facts, Goal, Patience }
import ./moves { Move }
import ./policy { Cause, Part, Payment, Purchase }

// `least` and `most` differ only if the turn's cost depends on a fact that hasn't been learned.
pub data Forecast { now: Patience, least: Patience, most: Patience }

pub type Walkout = ruled_out | possible | certain

pub fn Forecast.walkout(self) -> Walkout {
  if @most == 0 { :certain } else if @least == 0 { :possible } else { :ruled_out }
}

pub fn forecast(talk: Conversation, moves: [Move]) -> Forecast uses nothing {
  outcomes = lookalikes(talk.facts, talk.known()).map(it => patience_after(it, talk.lines, moves))
  Forecast {
    now: talk.patience(),
    least: outcomes.min() else panic("somebody fits the notes"),
    most: outcomes.max() else panic("somebody fits the notes"),
  }
}

// Customers who share her learned facts, with every mix of the others.
fn lookalikes(facts: Facts, known: [Clue]) -> List<Facts> {
  var found: List<Facts> = [facts]
  for clue in Clue.all {
    if not known.has(clue) { found = found.flat_map(it => variations(it, clue)) }
  }

  found
}

// The policy treats any age as it does one of these.
const typical_ages: List<u16> = [30, 90, 365, 366]

// Her facts, with each thing that this clue could turn out to show.
fn variations(facts: Facts, clue: Clue) -> List<Facts> {
  hers = facts.purchase
  purchases: List<Purchase> = match clue {
    :cause => Cause.all.map(cause => Purchase { ..hers, cause })
    :age => typical_ages.map(days_old => Purchase { ..hers, days_old })
    :payment => Payment.all.map(payment => Purchase { ..hers, payment })
    :sale => [true, false].map(is_on_record => Purchase { ..hers, is_on_record })
    :broken_part => Part.all.map(broken_part => Purchase { ..hers, broken_part })
    :stock => [true, false].map(is_in_stock => Purchase { ..hers, is_in_stock })
    :hurry => [hers]
    :goal => return Goal.all.map(goal => Facts { ..facts, goal })
  }

  purchases.map(purchase => Facts { ..facts, purchase })
}
