// The screen that goes over one conversation of a finished shift.
import ../shifts
import ../rules/shift { Place }
import ../rules/shift_code { Code }
import ../words/stranger_scripts { stranger_script }
import ./portrait { stranger_looks }
import ./review { Review }

// Until the shift is finished, this doesn't even name her.
pub view ShiftDebrief(code: Code, place: Place) {
  live stage = shifts.stage_of(code)

  if @stage is :finished(visits) and visits[place].talk.ending() is some(ending) {
    stranger = visits[place].stranger

    <title>"Debrief: {stranger.name}, shift {code}"</title>
    <Review
      talk={visits[place].talk}
      ending={ending}
      script={stranger_script(stranger)}
      looks={stranger_looks(stranger.face)}
      can_retry={false}
    >
      <a class="button primary" href="/shift/{code}">"Back to the report"</a>
    </Review>
  } else {
    <title>"No debrief yet"</title>
    <main class="stack">
      <h1>"No debrief yet"</h1>
      <a href="/shift/{code}">"Finish shift {code} first"</a>
    </main>
  }
}
