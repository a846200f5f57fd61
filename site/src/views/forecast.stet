// What the turn that's being built would do to her patience.
import icons { Icon }
import ../rules/conversation { Conversation }
import ../rules/forecast { Forecast, Walkout, forecast }
import ../rules/moves { Turn }

pub view TurnForecast(talk: Conversation, turn: Turn) {
  // This stays even when it's empty, since a screen reader may not announce a status that's new.
  <div class="forecast" role="status">
    if not turn.is_empty() { <Reading told={forecast(talk, turn)}/> }
  </div>
}

view Reading(told: Forecast) {
  is_range = told.least < told.most

  <b>
    "Patience {told.now} → {told.least}" if is_range { " to {told.most}" }
  </b>
  if warning(told.walkout()) is some(words) {
    " "
    <strong class="badge danger"><Icon name={icons.triangle_alert}/> {words}</strong>
  }
  if is_range {
    " " <span class="muted">"Depends on what you haven't learned"</span>
  }
}

table warning(walkout: Walkout) -> Str? {
  :certain   => "She would walk out"
  :possible  => "She might walk out"
  :ruled_out => none
}
