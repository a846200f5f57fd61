// The speech bubbles, which the desk and the debrief share.
import ../rules/conversation { Conversation }
import ./panels { VerdictBadge }
import ../words/replies { exchange }
import ../words/scripts { Script }

pub view Opening(script: Script) {
  <div class="exchange"><Reply name={script.name} words={script.opening}/></div>
}

pub view Spoken(talk: Conversation, script: Script, at: Size) {
  said = exchange(talk, script, at)
  change = talk.lines[at].patience - talk.patience_before(at)

  <div class="exchange">
    if said.trainee != "" {
      <p class="bubble trainee"><span class="sr-only">"You: "</span> {said.trainee}</p>
    }
    if talk.offer_verdict(at) is some(ruling) {
      <small class="ruling muted">"Policy: " <VerdictBadge ruling={ruling}/></small>
    }
    if said.screen != "" { <p class="screen">{said.screen}</p> }
    <div class="response">
      if said.aside != "" { <p class="aside">{said.aside}</p> }
      if said.customer != "" { <Reply name={script.name} words={said.customer}/> }
      if change > 0 { <small class="change success">"+{change} patience"</small> }
      if change < 0 { <small class="change danger">"−{-change} patience"</small> }
    </div>
  </div>
}

view Reply(name: Str, words: Str) {
  <p class="bubble customer"><span class="sr-only">"{name}: "</span> {words}</p>
}
