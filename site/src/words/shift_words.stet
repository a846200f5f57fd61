// How the page words a shift.
import ../rules/marks/scheme { full_marks, pass_mark }
import ../rules/report { Remark, Report, Shortfall, ready_average }
import ../rules/shift { Place, Visit }
import ../rules/shift_code { Code, max_code_size }
import ../rules/strangers { shift_size }
import ./annotations { headline }

pub const code_rule =
  "A code is 1 to {max_code_size} letters (A to Z) or digits, with no spaces between them."

pub fn place_label(place: Place) -> Text { "Customer {place + 1} of {shift_size}" }

pub fn verdict_label(report: Report) -> Str {
  if report.is_ready() { "Ready for the desk" } else { "Not yet" }
}

pub table reason(shortfall: Shortfall) -> Text {
  :low_average        => "The average is under {ready_average}."
  :low_totals(1)      => "One total is under {pass_mark}."
  :low_totals(count)  => "{count} totals are under {pass_mark}."
  :rudeness(receipts) => "Rudeness is on {receipts} receipts."
}

pub table remark_label(remark: Remark) -> Str {
  :slip(slip) => slip.label
  :hold(hold) => hold.label
}

pub const no_habits = "No habits: no slip or hold is on two or more receipts."

// What heads her debrief.
pub fn headline_of(visit: Visit) -> Text {
  ending = visit.talk.ending() else panic("a shift is finished only when everyone has left")
  headline(visit.talk, ending).title
}

// All of the report, for the trainer.
pub fn plain_report(code: Code, visits: [Visit], report: Report) -> Text {
  var lines: List<Text> = [
    "Returns desk report: shift {code}",
    "",
    "Verdict: {verdict_label(report)}",
  ]
  for shortfall in report.shortfalls { lines.push("- {reason(shortfall)}") }

  lines.push("")
  for at, visit in visits {
    lines.push(
      "{at + 1}. {visit.stranger.name}: {headline_of(visit)} ({report.totals[at]}/{full_marks})"
    )
  }

  lines += [
    "",
    "Average: {report.average}/{full_marks}",
    "Overspend: ${report.overspend}",
    "Promises: {report.kept} kept, {report.withdrawn} withdrawn, {report.broken} broken",
    "",
    if report.habits.is_empty() { no_habits } else { "Habits:" },
  ]
  for habit in report.habits {
    lines.push("- {remark_label(habit.remark)}: {habit.receipts} receipts")
  }

  lines.join("\n")
}
