// The screen on which a conversation is held.
import ../rehearsals
import ../rules/conversation { Conversation }
import ../rules/customers { Customer }
import ../rules/facts { Patience, max_patience }
import ../words/replies { mood }
import ../words/scripts { Script, script }
import ./composer { Composer }
import ./dialogue { Opening, Spoken }
import ./panels { Learned, Policy, Promises }
import ./portrait { Portrait }

pub view Desk(customer: Customer) {
  live talk = rehearsals.conversation_with(customer)
  live story = script(customer)

  <main class="desk">
    <section class="who panel">
      <Portrait customer={customer} mood={mood(@talk.patience())}/>
      <div class="nameplate">
        <h1>{@story.name}</h1>
        <p class="muted">"{@story.kettle} kettle, ${@talk.facts.purchase.price}"</p>
        <PatienceMeter patience={@talk.patience()}/>
      </div>
    </section>
    <div class="talk panel">
      <Chat talk={@talk} story={@story}/>
      if not @talk.is_over() {
        <Composer talk={@talk} on.say={rehearsals.take_turn(customer, value)}/>
      }
    </div>
    <div class="notes sidebar">
      <Learned talk={@talk} story={@story}/>
      <Promises talk={@talk}/>
    </div>
    <div class="policy sidebar"><Policy talk={@talk}/></div>
  </main>
}

view PatienceMeter(patience: Patience) {
  <div class="patience {mood(patience).name}">
    <div class="pips" aria-hidden="true">
      for pip in 1..=max_patience { <span class="pip" class.lit={pip <= patience}></span> }
    </div>
    <b>{mood(patience).label}</b>
    <span class="reading muted">"Patience {patience} of {max_patience}"</span>
  </div>
}

view Chat(talk: Conversation, story: Script) {
  <div class="chat" role="log" aria-label="Conversation" tabindex="0" follow={talk.turns_taken()}>
    <Opening script={story}/>
    for at, line in talk.lines key at {
      if talk.starts_turn(at) { <p class="divider caption">"Turn {line.turn}"</p> }
      <div class="line"><Spoken talk={talk} script={story} at={at}/></div>
    }
  </div>
}
