// The report on a finished shift.
import fields
import icons { Icon }
import extra/data_table
import ../rules/marks/scheme { full_marks, pass_mark }
import ../rules/report { Report, report_on }
import ../rules/shift { Visit }
import ../rules/shift_code { Code }
import ../words/shift_words {
  headline_of, no_habits, plain_report, reason, remark_label, verdict_label,
}

pub view ShiftReport(code: Code, visits: List<Visit>) {
  var was_copied: Bool? = none
  live report = report_on(visits.map(it => it.talk))
  live text = plain_report(code, visits, @report)

  action copy_report() {
    skip if running

    @was_copied = await Clipboard.write(@text)
  }

  <main class="report">
    <header class="panel">
      <p class="caption">"Report on shift {code}"</p>
      <h1
        id="shift-top"
        tabindex="-1"
        class={if @report.is_ready() { "success" } else { "danger" }}
      >
        {verdict_label(@report)}
      </h1>
      for at, shortfall in @report.shortfalls key at { <p class="reason">{reason(shortfall)}</p> }
      <div class="row">
        <button class="primary" on.click={copy_report()}>
          <Icon name={icons.clipboard_copy}/>
          "Copy report"
        </button>
        <a class="button ghost" href="/">"Back to the queue"</a>
        <span role="status">
          match @was_copied {
            some(true) => "Copied."
            some(false) => "This browser wouldn't copy it, so copy it from here."
            none => {}
          }
        </span>
      </div>
      if @was_copied == false {
        <textarea readonly aria-label="The report as text" value={@text}></textarea>
      }
    </header>
    <Figures report={@report}/>
    <Customers code={code} visits={visits} totals={@report.totals}/>
    <Habits report={@report}/>
  </main>
}

view Figures(report: Report) {
  <dl class="figures panel">
    <div><dt>"Average"</dt> <dd>"{report.average}/{full_marks}"</dd></div>
    <div><dt>"Overspend"</dt> <dd>"${report.overspend}"</dd></div>
    <div><dt>"Promises kept"</dt> <dd>"{report.kept}"</dd></div>
    <div><dt>"Promises withdrawn"</dt> <dd>"{report.withdrawn}"</dd></div>
    <div><dt>"Promises broken"</dt> <dd>"{report.broken}"</dd></div>
  </dl>
}

data Row { number: Int, name: Text, headline: Text, total: Int }
pub Row is fields.Fields

view Customers(code: Code, visits: List<Visit>, totals: List<Int>) {
  live columns = [
    data_table.column("name", "Customer", sortable: false),
    data_table.column("headline", "Headline", sortable: false, cell_class: "wrap"),
    data_table.column("total", "Total", sortable: false, numeric: true),
  ]
  live rows = List.filled_by(visits.size, at => Row {
    number: at + 1,
    name: visits[at].stranger.name,
    headline: headline_of(visits[at]),
    total: totals[at],
  })

  live table = data_table.table(@rows, row => row.name, @columns)

  <section class="panel">
    <h2 class="caption">"Your customers"</h2>
    <p class="muted">"Each name leads to her debrief."</p>
    <data_table.Table table={@table} label="Customers" class="customers">
      view cell(row, field) {
        match field {
          "name" => <a href="/shift/{code}/debrief/{row.number}">{row.name}</a>
          "total" => <b class.danger={row.total < pass_mark}>"{row.total}/{full_marks}"</b>
          else => "{row.headline}"
        }
      }
    </data_table.Table>
  </section>
}

view Habits(report: Report) {
  <section class="habits panel">
    <h2 class="caption">"Habits"</h2>
    if report.habits.is_empty() { <p class="muted">{no_habits}</p> }
    <ul class="bare">
      for habit in report.habits key remark_label(habit.remark) {
        <li><span>{remark_label(habit.remark)}</span> <b>"{habit.receipts} receipts"</b></li>
      }
    </ul>
  </section>
}
