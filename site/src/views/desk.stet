// The screen on which one of the nine is served.
import icons { Icon }
import widgets/dialog
import ../rehearsals
import ../saving { CatchUp }
import ../rules/customers { Customer }
import ../words/scripts { script_of }
import ./counter { Counter, focus_next_step }
import ./portrait { looks_of }

pub view Desk(customer: Customer) {
  // The composer is keyed by this, so that starting over clears a half-built turn.
  var restarts = 0
  live talk = rehearsals.conversation_with(customer)
  live script = script_of(customer)

  action start_over() {
    skip if running

    detail = "{@script.name} will forget everything you've said. Your best marks are kept."
    if await dialog.confirm("Start over?", detail: detail, accept: "Yes, start over") {
      rehearsals.rewind(customer, 0)
      @restarts += 1
      focus_next_step()
    }
  }

  <CatchUp slot={:rehearsals}/>
  <Counter
    talk={@talk}
    script={@script}
    looks={looks_of(customer)}
    restarts={@restarts}
    on.say={rehearsals.add_turn(customer, value)}
  >
    view way_on() {
      <a id="next-step" class="button primary" href="/debrief/{customer.name}">
        "Read your debrief"
      </a>
    }
    view tools() {
      <button class="ghost small end" disabled={@talk.lines.is_empty()} on.click={start_over()}>
        <Icon name={icons.rotate_ccw}/>
        "Start over"
      </button>
    }
  </Counter>
}
