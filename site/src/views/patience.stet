// Her patience, as a meter at the desk and as a chart in the debrief.
import ../rules/conversation { Conversation }
import ../rules/facts { Patience, max_patience }
import ../words/replies { current_mood, mood }

pub view PatienceMeter(talk: Conversation) {
  patience = talk.patience()

  <div class="meter {mood(patience).name}">
    <div class="pips" aria-hidden="true">
      for pip in 1..=max_patience { <span class="pip" class.lit={pip <= patience}></span> }
    </div>
    <b>{current_mood(talk).label}</b>
    <span class="reading muted">"Patience {patience} of {max_patience}"</span>
  </div>
}

pub view PatienceChart(talk: Conversation) {
  <section class="panel">
    <h2 class="caption">"Her patience, line by line"</h2>
    <div class="chart" aria-hidden="true">
      <Bar patience={talk.facts.patience} starts_turn={false}/>
      for at, line in talk.lines key at {
        <Bar patience={line.patience} starts_turn={talk.starts_turn(at)}/>
      }
    </div>
    <div class="meter muted">
      <span>"Arrived with {talk.facts.patience}"</span>
      <span>"Left with {talk.patience()}"</span>
    </div>
  </section>
}

view Bar(patience: Patience, starts_turn: Bool) {
  <span
    class="bar {mood(patience).name}"
    class.starts-turn={starts_turn}
    style.height="{100 * patience / max_patience}%"
  ></span>
}
