// The part of the first screen where a shift is started or resumed.
import router
import ../shifts
import ../rules/report { report_on }
import ../rules/shift { Shift }
import ../rules/shift_code { read_code }
import ../words/shift_words { code_rule, place_label, verdict_label }

pub view ShiftList() {
  var typed = ""
  var is_refused = false

  fn open_shift() {
    if read_code(@typed) is some(code) {
      router.push("/shift/{code}")
    } else {
      @is_refused = true
      Window.focus("shift-code")
    }
  }

  <section class="shifts panel" aria-labelledby="shifts-heading">
    <div>
      <h2 id="shifts-heading">"Ready for strangers?"</h2>
      <p class="muted">
        "A shift is one try each at six new customers, and a report for your trainer. "
        "Use the code that you were given, or make one up."
      </p>
    </div>
    <form on.submit={open_shift()}>
      <label>
        "Shift code"
        <input
          id="shift-code"
          autocomplete="off"
          autocapitalize="characters"
          spellcheck="false"
          aria-invalid={@is_refused}
          aria-describedby="code-refusal"
          value={edit @typed}
          on.input={@is_refused = false}
        />
      </label>
      <button class="primary">"Work a shift"</button>
      <p id="code-refusal" class="danger" role="alert">
        if @is_refused { {code_rule} }
      </p>
    </form>
    if not shifts.begun.is_empty() {
      <ul class="begun bare" aria-label="Your shifts">
        for shift in shifts.begun key shift.code { <Entry shift={shift}/> }
      </ul>
    }
  </section>
}

view Entry(shift: Shift) {
  <li>
    <a href="/shift/{shift.code}">{shift.code}</a>
    match shift.stage() {
      :serving(place, _) => <span class="badge warning">{place_label(place)}</span>
      :finished(visits) => {
        report = report_on(visits.map(it => it.talk))
        <span class="badge" class.success={report.is_ready()}>{verdict_label(report)}</span>
      }
    }
  </li>
}
