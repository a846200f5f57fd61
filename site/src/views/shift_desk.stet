// The screen at a shift's address: whoever is at the desk, or the report once all have left. Every
// customer has this one address, so Back can't return to any of them.
import ../shifts
import ../saving { CatchUp }
import ../rules/shift { Place, Visit }
import ../rules/shift_code { Code }
import ../rules/strangers { shift_size }
import ../words/shift_words { code_rule, place_label }
import ../words/stranger_scripts { stranger_script }
import ./counter { Counter }
import ./portrait { stranger_looks }
import ./shift_report { ShiftReport }

pub view ShiftStage(code: Code) {
  live stage = shifts.stage_of(code)

  <title>"Shift {code}"</title>
  <CatchUp slot={:shifts}/>
  match @stage {
    // The key drops a half-built turn when another tab moves on.
    :serving(place, visit) => <ShiftDesk key={place} code={code} place={place} visit={visit}/>
    :finished(visits) => <ShiftReport code={code} visits={visits}/>
  }
}

view ShiftDesk(code: Code, place: Place, visit: Visit) {
  fn move_on() {
    shifts.move_on(code, place)
    Window.focus("shift-top")
  }

  // Her last words are all that a trainee learns of how it went until the shift is over, so they
  // have to stay in sight. One of the nine has her debrief a click away, and it repeats them.
  <Counter
    talk={visit.talk}
    script={stranger_script(visit.stranger)}
    looks={stranger_looks(visit.stranger.face)}
    shows_last_words={true}
    on.say={shifts.say(code, place, value)}
  >
    view banner() {
      <p id="shift-top" class="banner" tabindex="-1">
        <span>"Shift " <b>{code}</b></span> <span>{place_label(place)}</span>
      </p>
    }
    view way_on() {
      <button id="next-step" class="primary" on.click={move_on()}>
        if place + 1 < shift_size { "Next customer" } else { "Read your report" }
      </button>
    }
  </Counter>
}

pub view BadCode() {
  <title>"That isn't a shift code"</title>
  <main class="stack">
    <h1>"That isn't a shift code"</h1>
    <p>{code_rule}</p>
    <a href="/">"Back to the queue"</a>
  </main>
}
