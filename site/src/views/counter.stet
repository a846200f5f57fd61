// The desk at which any customer is served, whether she is one of the nine or a stranger.
import icons { Icon }
import ../rules/conversation { Conversation }
import ../rules/moves { Turn }
import ../words/replies { current_mood }
import ../words/scripts { Script }
import ./composer { Composer }
import ./dialogue { Opening, Spoken }
import ./panels { Learned, Policy, Promises }
import ./patience { PatienceMeter }
import ./portrait { Looks, Portrait }

// The button that had the focus is about to be disabled or removed.
pub fn focus_next_step() { Window.focus("next-step") }

// `way_on` is drawn once she has left, and needs the id "next-step". `shows_last_words` scrolls on
// to her parting line, even if that hides the start of the turn.
pub view Counter(
  talk: Conversation,
  script: Script,
  looks: Looks,
  way_on: view(),
  banner: view() = view() {},
  tools: view() = view() {},
  restarts: Int = 0,
  shows_last_words: Bool = false,
  on.say: Turn,
) {
  fn say_turn(turn: Turn) {
    on.say(turn)
    focus_next_step()
  }

  <main class="desk">
    <section class="who panel">
      banner()
      <Portrait looks={looks} mood={current_mood(talk)}/>
      <div class="nameplate">
        <h1>{script.name}</h1>
        <p class="muted">"{script.kettle} kettle, ${talk.facts.purchase.price}"</p>
        <PatienceMeter talk={talk}/>
      </div>
    </section>
    <div class="talk panel">
      <Chat talk={talk} script={script} shows_last_words={shows_last_words}/>
      if talk.is_over() {
        <div class="over"><p>"{script.name} has left the desk."</p> way_on()</div>
      } else {
        <div id="next-step" tabindex="-1">
          <Composer key={restarts} talk={talk} on.say={say_turn(value)}/>
        </div>
      }
    </div>
    <div class="notes sidebar">
      <Learned talk={talk} script={script}/>
      <div class="row">
        <a class="button ghost small" href="/"><Icon name={icons.arrow_left}/> "The queue"</a>
        tools()
      </div>
    </div>
    <div class="policy sidebar"><Promises talk={talk}/> <Policy talk={talk}/></div>
  </main>
}

view Chat(talk: Conversation, script: Script, shows_last_words: Bool) {
  // A turn's replies may not all fit, so show them from their start and not from their end.
  task show_latest_turn {
    restart on talk.turns_taken()

    if talk.turns_taken() > 0 { Window.scroll_to("turn-{talk.turns_taken()}") }
    if shows_last_words and talk.is_over() { Window.scroll_into_view("line-{talk.lines.size - 1}") }
  }

  <div class="chat" role="log" aria-label="Conversation" tabindex="0">
    <Opening script={script}/>
    if talk.lines.is_empty() {
      <p class="prompt muted">
        "Over to you. Hear her out, get the facts, and see what policy lets you offer."
      </p>
    }
    for at, line in talk.lines key at {
      if talk.starts_turn(at) {
        <p id="turn-{line.turn}" class="divider caption">"Turn {line.turn}"</p>
      }
      <div id="line-{at}" class="line"><Spoken talk={talk} script={script} at={at}/></div>
    }
  </div>
}
