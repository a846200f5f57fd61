// The trainer's report on a finished shift. Every figure is read from the conversations, by the
// same functions that print their receipts.
import ./conversation { Conversation }
import ./marks/holds { holds_on }
import ./marks/overspend { overspend_on }
import ./marks/scheme { Hold, Slip, pass_mark }
import ./marks/slips { times_made }
import ./marks/total { total_marks }
import ./promises { Status, ledger }

pub const ready_average = 75
pub const habit_receipts = 2
pub const rude_receipts = 2

// A line that a receipt can print in red.
pub type Remark = slip(Slip) | hold(Hold)
pub data Habit { remark: Remark, receipts: Size }

// A reason for "Not yet".
pub type Shortfall = low_average | low_totals(count: Size) | rudeness(receipts: Size)

pub data Report {
  totals: List<Int>,
  average: Int,
  shortfalls: List<Shortfall>,
  overspend: Int,
  kept: Int,
  withdrawn: Int,
  broken: Int,
  habits: List<Habit>,
}

pub fn Report.is_ready(self) -> Bool { @shortfalls.is_empty() }

pub fn report_on(talks: [Conversation]) -> Report {
  require talks.size > 0
  claim result.totals.size == talks.size
  claim every at, talk in talks { result.totals[at] == total_marks(talk) }
  claim result.average * talks.size <= result.totals.sum() < (result.average + 1) * talks.size

  // The verdict, and its reasons.
  spec failed = result.totals.count(total => total < 50)
  spec rude = talks.count(talk => times_made(talk, :rudeness) > 0)
  claim result.is_ready()
    == (result.average >= 75 and (every total in result.totals { total >= 50 }) and rude < 2)
  claim every reason: Shortfall {
    result.shortfalls.has(reason) == match reason {
      :low_average => result.average < 75
      :low_totals(count) => count == failed and failed > 0
      :rudeness(receipts) => receipts == rude and rude >= 2
    }
  }

  // Nobody is called ready who turned away someone whom the policy could help.
  claim if result.is_ready() {
    every talk in talks {
      talk.facts.purchase.allows_nothing() or talk.ending() is some(:served(_))
    }
  }

  claim result.overspend == talks.sum(talk => overspend_on(talk))
  claim result.kept == talks.sum(talk => ledger(talk.lines).count(it => it.status == :kept))
  claim result.withdrawn
    == talks.sum(talk => ledger(talk.lines).count(it => it.status == :withdrawn))
  claim result.broken == talks.sum(talk => ledger(talk.lines).count(it => it.status == :broken))
  claim result.habits == habits_in(talks)

  totals = talks.map(talk => total_marks(talk))
  Report {
    average: average_of(totals),
    shortfalls: shortfalls_of(totals, talks.count(talk => is_printed(talk, :slip(:rudeness)))),
    totals,
    overspend: talks.sum(talk => overspend_on(talk)),
    kept: count_promises(talks, :kept),
    withdrawn: count_promises(talks, :withdrawn),
    broken: count_promises(talks, :broken),
    habits: habits_in(talks),
  }
}

fn average_of(totals: [Int]) -> Int { totals.sum().floor_div(totals.size) }

fn shortfalls_of(totals: [Int], rude: Size) -> List<Shortfall> {
  var shortfalls = List<Shortfall>()
  if average_of(totals) < ready_average { shortfalls.push(:low_average) }
  failed = totals.count(total => total < pass_mark)
  if failed > 0 { shortfalls.push(:low_totals(failed)) }
  if rude >= rude_receipts { shortfalls.push(:rudeness(rude)) }
  shortfalls
}

fn count_promises(talks: [Conversation], status: Status) -> Int {
  talks.sum(talk => ledger(talk.lines).count(promise => promise.status == status))
}

// The sort is stable, and the remarks start in the receipt's order, since slips are declared by
// skill.
fn habits_in(talks: [Conversation]) -> List<Habit> {
  claim every habit in result {
    habit.receipts >= 2 and habit.receipts == talks.count(talk => is_printed(talk, habit.remark))
  }

  claim every remark: Remark {
    if talks.count(talk => is_printed(talk, remark)) >= 2 {
      any habit in result { habit.remark == remark }
    }
  }

  claim every at in 1..result.size { goes_before(result[at - 1], result[at]) }

  remarks = Slip.all.map(it => Remark.slip(it)) + Hold.all.map(it => Remark.hold(it))
  remarks
    .map(remark => Habit { remark, receipts: talks.count(talk => is_printed(talk, remark)) })
    .filter(habit => habit.receipts >= habit_receipts)
    .sorted_by(habit => -habit.receipts)
}

spec fn goes_before(one: Habit, other: Habit) -> Bool {
  one.receipts > other.receipts
    or (one.receipts == other.receipts
      and line_on_receipt(one.remark) < line_on_receipt(other.remark))
}

// A receipt prints each slip under its skill, and the holds after all of those.
spec fn line_on_receipt(remark: Remark) -> Int {
  match remark {
    :slip(slip) => 100 * Int(slip.skill) + Int(slip)
    :hold(hold) => 1000 + Int(hold)
  }
}

fn is_printed(talk: Conversation, remark: Remark) -> Bool {
  match remark {
    :slip(slip) => times_made(talk, slip) > 0
    :hold(hold) => holds_on(talk).has(hold)
  }
}
