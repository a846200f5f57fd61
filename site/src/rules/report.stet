// The trainer's report on a finished shift. Every figure is read from the conversations, by the
// same functions that print their receipts.
import ./conversation { Conversation }
import ./marks { Hold, Slip, holds_on, pass_mark, times_made, total_marks }
import ./promises { Status, ledger }

pub const ready_average = 75
pub const habit_receipts = 2

// A line that a receipt can print in red.
pub type Remark = slip(Slip) | hold(Hold)
pub data Habit { remark: Remark, receipts: Size }

// A reason for "Not yet".
pub type Shortfall = low_average | low_totals(count: Size)

pub data Report {
  totals: List<Int>,
  average: Int,
  shortfalls: List<Shortfall>,
  overspend: Int,
  kept: Int,
  withdrawn: Int,
  broken: Int,
  habits: List<Habit>,
}

pub fn Report.is_ready(self) -> Bool { @shortfalls.is_empty() }

pub fn report_on(talks: [Conversation]) -> Report {
  require talks.size > 0

  totals = talks.map(talk => total_marks(talk))
  Report {
    average: average_of(totals),
    shortfalls: shortfalls_of(totals),
    totals,
    overspend: talks.sum(talk => overspend_on(talk)),
    kept: count_promises(talks, :kept),
    withdrawn: count_promises(talks, :withdrawn),
    broken: count_promises(talks, :broken),
    habits: habits_in(talks),
  }
}

fn average_of(totals: [Int]) -> Int { totals.sum().floor_div(totals.size) }

fn shortfalls_of(totals: [Int]) -> List<Shortfall> {
  var shortfalls = List<Shortfall>()
  if average_of(totals) < ready_average { shortfalls.push(:low_average) }
  failed = totals.count(total => total < pass_mark)
  if failed > 0 { shortfalls.push(:low_totals(failed)) }
  shortfalls
}

fn overspend_on(talk: Conversation) -> Int {
  some(:served(given)) = talk.ending() else return 0
  best =
    talk.facts.best_remedy() else panic("she is only served a remedy that is allowed and suits her")
  talk.facts.purchase.cost(given) - talk.facts.purchase.cost(best)
}

fn count_promises(talks: [Conversation], status: Status) -> Int {
  talks.sum(talk => ledger(talk.lines).count(promise => promise.status == status))
}

// The sort is stable, and the remarks start in the receipt's order, since slips are declared by
// skill.
fn habits_in(talks: [Conversation]) -> List<Habit> {
  remarks = Slip.all.map(it => Remark.slip(it)) + Hold.all.map(it => Remark.hold(it))
  remarks
    .map(remark => Habit { remark, receipts: talks.count(talk => is_printed(talk, remark)) })
    .filter(habit => habit.receipts >= habit_receipts)
    .sorted_by(habit => -habit.receipts)
}

fn is_printed(talk: Conversation, remark: Remark) -> Bool {
  match remark {
    :slip(slip) => times_made(talk, slip) > 0
    :hold(hold) => holds_on(talk).has(hold)
  }
}
