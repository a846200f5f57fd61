// The screen on which a conversation is held.
import ../rehearsals
import ../rules/conversation { Conversation }
import ../rules/customers { Customer }
import ../rules/facts { Patience, max_patience }
import ../rules/moves { Turn }
import ../words/replies { Mood, current_mood }
import ../words/scripts { Script, script }
import ./composer { Composer }
import ./dialogue { Opening, Spoken }
import ./panels { Learned, Policy, Promises }
import ./portrait { Portrait }

pub view Desk(customer: Customer) {
  live talk = rehearsals.conversation_with(customer)
  live story = script(customer)

  fn say_turn(turn: Turn) {
    rehearsals.add_turn(customer, turn)

    // The button that had the focus is about to be disabled or removed.
    Window.focus("next-step")
  }

  <main class="desk">
    <section class="who panel">
      <Portrait customer={customer} mood={current_mood(@talk)}/>
      <div class="nameplate">
        <h1>{@story.name}</h1>
        <p class="muted">"{@story.kettle} kettle, ${@talk.facts.purchase.price}"</p>
        <PatienceMeter patience={@talk.patience()} mood={current_mood(@talk)}/>
      </div>
    </section>
    <div class="talk panel">
      <Chat talk={@talk} story={@story}/>
      if @talk.is_over() {
        <div class="over">
          <p>"{@story.name} has left the desk."</p>
          <a id="next-step" class="button primary" href="/debrief/{customer.name}">
            "Read your debrief"
          </a>
        </div>
      } else {
        <div id="next-step" tabindex="-1"><Composer talk={@talk} on.say={say_turn(value)}/></div>
      }
    </div>
    <div class="notes sidebar">
      <Learned talk={@talk} story={@story}/>
      <Promises talk={@talk}/>
    </div>
    <div class="policy sidebar"><Policy talk={@talk}/></div>
  </main>
}

view PatienceMeter(patience: Patience, mood: Mood) {
  <div class="patience {mood.name}">
    <div class="pips" aria-hidden="true">
      for pip in 1..=max_patience { <span class="pip" class.lit={pip <= patience}></span> }
    </div>
    <b>{mood.label}</b>
    <span class="reading muted">"Patience {patience} of {max_patience}"</span>
  </div>
}

view Chat(talk: Conversation, story: Script) {
  <div class="chat" role="log" aria-label="Conversation" tabindex="0" follow={talk.turns_taken()}>
    <Opening script={story}/>
    for at, line in talk.lines key at {
      if talk.starts_turn(at) { <p class="divider caption">"Turn {line.turn}"</p> }
      <div class="line"><Spoken talk={talk} script={story} at={at}/></div>
    }
  </div>
}
