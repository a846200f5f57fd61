// The screen that goes over a finished conversation.
import router
import widgets/tabs
import ../rehearsals
import ../rules/conversation { Conversation, replay }
import ../rules/customers { Customer }
import ../rules/model_answer { model_turns }
import ../rules/transcript { Ending }
import ../words/annotations { best_remedy_sentence, headline }
import ../words/replies { current_mood }
import ../words/scripts { script }
import ./annotated { Annotated }
import ./panels { Promises }
import ./patience { PatienceChart }
import ./portrait { Portrait }
import ./receipt { Receipt }
import ./remedies { Remedies }

table Version | label: Str {
  own         | "What you said"
  model       | "What an old hand would say"
}

fn retry(customer: Customer, turn: Int) {
  rehearsals.rewind(customer, turn - 1)
  router.push("/desk/{customer.name}")
}

pub view Debrief(customer: Customer) {
  live talk = rehearsals.conversation_with(customer)

  if @talk.ending() is some(ending) {
    <main class="debrief">
      <Headline customer={customer} talk={@talk} ending={ending}/>
      <div class="column">
        <Receipt talk={@talk}/>
        <Promises talk={@talk}/>
        <PatienceChart talk={@talk}/>
      </div>
      <div class="column">
        <Truth customer={customer}/>
        <Transcripts customer={customer} talk={@talk}/>
      </div>
    </main>
  } else {
    <main class="stack">
      <h1>"No debrief yet"</h1>
      <a href="/desk/{customer.name}">"Finish serving {script(customer).name} first"</a>
    </main>
  }
}

view Headline(customer: Customer, talk: Conversation, ending: Ending) {
  summary = headline(talk, ending)

  <header class="headline panel">
    <Portrait customer={customer} mood={current_mood(talk)}/>
    <div class="summary">
      <p class="caption">"Debrief: {script(customer).name}"</p>
      <h1>{summary.title}</h1>
      <p class="outcome">{summary.detail}</p>
      <div class="row">
        if Customer.all.get(Int(customer) + 1) is some(next) {
          <a class="button primary" href="/desk/{next.name}">"Next customer"</a>
        }
        <button on.click={retry(customer, 1)}>"Try again"</button>
        <a class="button ghost" href="/">"Back to the queue"</a>
      </div>
    </div>
  </header>
}

view Truth(customer: Customer) {
  facts = customer.facts()

  <section class="panel">
    <h2 class="caption">"What was really going on"</h2>
    <dl class="secrets">
      <div><dt>"She asked for"</dt> <dd>{facts.asks_for.label}</dd></div>
      <div><dt>"Her hurry"</dt> <dd>{script(customer).hurry_note}</dd></div>
      <div><dt>"She needed"</dt> <dd>{facts.goal.label}</dd></div>
    </dl>
    <p class="answer">{best_remedy_sentence(facts)}</p>
    <Remedies facts={facts}/>
  </section>
}

view Transcripts(customer: Customer, talk: Conversation) {
  var version = Version.own
  live shown = if @version == :own { talk } else { replay(talk.facts, model_turns(talk.facts)) }

  <section class="panel">
    <h2 class="caption">"Annotated transcript"</h2>
    <tabs.Tabs
      id="versions"
      aria-label="Transcripts"
      items={Version.all}
      selected={@version}
      on.select={@version = value}
    >
      view label(item) { {item.label} }
    </tabs.Tabs>
    <tabs.Panel id="versions">
      <Annotated
        key={@version}
        talk={@shown}
        story={script(customer)}
        can_retry={@version == :own}
        on.retry={retry(customer, value)}
      />
    </tabs.Panel>
  </section>
}
