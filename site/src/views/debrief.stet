// The screen that goes over a finished conversation.
import ../rehearsals
import ../rules/conversation { Conversation }
import ../rules/customers { Customer }
import ../rules/transcript { Ending }
import ../words/annotations { best_remedy_sentence, ending_note }
import ../words/replies { current_mood }
import ../words/scripts { script }
import ./annotated { Annotated }
import ./panels { Promises }
import ./portrait { Portrait }
import ./receipt { Receipt }
import ./remedies { Remedies }

pub view Debrief(customer: Customer) {
  live talk = rehearsals.conversation_with(customer)

  if @talk.ending() is some(ending) {
    <main class="debrief">
      <Headline customer={customer} talk={@talk} ending={ending}/>
      <div class="column"><Receipt talk={@talk}/> <Promises talk={@talk}/></div>
      <div class="column">
        <Truth customer={customer}/>
        <section class="panel">
          <h2 class="caption">"Annotated transcript"</h2>
          <Annotated talk={@talk} story={script(customer)}/>
        </section>
      </div>
    </main>
  } else {
    <main class="stack">
      <h1>"No debrief yet"</h1>
      <a href="/desk/{customer.name}">"Finish serving {script(customer).name} first"</a>
    </main>
  }
}

view Headline(customer: Customer, talk: Conversation, ending: Ending) {
  summary = ending_note(talk, ending)

  <header class="headline panel">
    <Portrait customer={customer} mood={current_mood(talk)}/>
    <div class="summary">
      <p class="caption">"Debrief: {script(customer).name}"</p>
      <h1>{summary.title}</h1>
      <p class="outcome">{summary.detail}</p>
      <div class="row">
        if Customer.all.get(Int(customer) + 1) is some(next) {
          <a class="button primary" href="/desk/{next.name}">"Next customer"</a>
        }
        <a class="button" href="/">"Back to the queue"</a>
      </div>
    </div>
  </header>
}

view Truth(customer: Customer) {
  facts = customer.facts()

  <section class="panel">
    <h2 class="caption">"What was really going on"</h2>
    <dl class="secrets">
      <div><dt>"She asked for"</dt> <dd>{facts.asks_for.label}</dd></div>
      <div><dt>"Her hurry"</dt> <dd>{script(customer).hurry_note}</dd></div>
      <div><dt>"She needed"</dt> <dd>{facts.goal.label}</dd></div>
    </dl>
    <p class="answer">{best_remedy_sentence(facts)}</p>
    <Remedies facts={facts}/>
  </section>
}
