// The screen that goes over a finished conversation.
import router
import widgets/tabs
import ../rehearsals
import ../rules/conversation { Conversation, replay }
import ../rules/customers { Customer }
import ../rules/facts { Facts }
import ../rules/model_answer { model_turns }
import ../rules/transcript { Ending }
import ../words/annotations { best_remedy_sentence, headline }
import ../words/replies { current_mood }
import ../words/scripts { Script, script }
import ./annotated { Annotated }
import ./panels { Promises }
import ./patience { PatienceChart }
import ./portrait { Looks, Portrait, looks_of }
import ./receipt { Receipt }
import ./remedies { Remedies }

table Version | label: Str {
  own         | "What you said"
  model       | "What an old hand would say"
}

fn retry(customer: Customer, turn: Int) {
  rehearsals.rewind(customer, turn - 1)
  router.push("/desk/{customer.name}")
}

pub view Debrief(customer: Customer) {
  live talk = rehearsals.conversation_with(customer)

  if @talk.ending() is some(ending) {
    <Review
      talk={@talk}
      ending={ending}
      story={script(customer)}
      looks={looks_of(customer)}
      can_retry={true}
      on.retry={retry(customer, value)}
    >
      if Customer.all.get(Int(customer) + 1) is some(next) {
        <a class="button primary" href="/desk/{next.name}">"Next customer"</a>
      }
      <button on.click={retry(customer, 1)}>"Try again"</button>
      <a class="button ghost" href="/">"Back to the queue"</a>
    </Review>
  } else {
    <main class="stack">
      <h1>"No debrief yet"</h1>
      <a href="/desk/{customer.name}">"Finish serving {script(customer).name} first"</a>
    </main>
  }
}

// The debrief, for any customer. Its children are the buttons under the headline.
pub view Review(
  talk: Conversation,
  ending: Ending,
  story: Script,
  looks: Looks,
  can_retry: Bool,
  children: view(),
  on.retry: Int,
) {
  summary = headline(talk, ending)

  <main class="debrief">
    <header class="headline panel">
      <Portrait looks={looks} mood={current_mood(talk)}/>
      <div class="summary">
        <p class="caption">"Debrief: {story.name}"</p>
        <h1>{summary.title}</h1>
        <p class="outcome">{summary.detail}</p>
        <div class="row">children()</div>
      </div>
    </header>
    <div class="column">
      <Receipt talk={talk}/>
      <Promises talk={talk}/>
      <PatienceChart talk={talk}/>
    </div>
    <div class="column">
      <Truth facts={talk.facts} story={story}/>
      <Transcripts talk={talk} story={story} can_retry={can_retry} on.retry={on.retry(value)}/>
    </div>
  </main>
}

view Truth(facts: Facts, story: Script) {
  <section class="panel">
    <h2 class="caption">"What was really going on"</h2>
    <dl class="secrets">
      <div><dt>"She asked for"</dt> <dd>{facts.asks_for.label}</dd></div>
      <div><dt>"Her hurry"</dt> <dd>{story.hurry_note}</dd></div>
      <div><dt>"She needed"</dt> <dd>{facts.goal.label}</dd></div>
    </dl>
    <p class="answer">{best_remedy_sentence(facts)}</p>
    <Remedies facts={facts}/>
  </section>
}

view Transcripts(talk: Conversation, story: Script, can_retry: Bool, on.retry: Int) {
  var version = Version.own
  live shown = if @version == :own { talk } else { replay(talk.facts, model_turns(talk.facts)) }

  <section class="panel">
    <h2 class="caption">"Annotated transcript"</h2>
    <tabs.Tabs
      id="versions"
      aria-label="Transcripts"
      items={Version.all}
      selected={@version}
      on.select={@version = value}
    >
      view label(item) { {item.label} }
    </tabs.Tabs>
    <tabs.Panel id="versions">
      <Annotated
        key={@version}
        talk={@shown}
        story={story}
        can_retry={can_retry and @version == :own}
        on.retry={on.retry(value)}
      />
    </tabs.Panel>
  </section>
}
