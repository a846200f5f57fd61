// Goes over a finished conversation, whether it was with one of the nine or a stranger.
import widgets/tabs
import ../rules/conversation { Conversation, replay }
import ../rules/facts { Facts }
import ../rules/model_answer { model_turns }
import ../rules/transcript { Ending }
import ../words/annotations { best_remedy_sentence, headline }
import ../words/replies { current_mood }
import ../words/scripts { Script }
import ./annotated { Annotated }
import ./panels { Promises }
import ./patience { PatienceChart }
import ./portrait { Looks, Portrait }
import ./receipt { Receipt }
import ./remedies { Remedies }

table Version | label: Str {
  own         | "What you said"
  model       | "What an old hand would say"
}

// Its children are the buttons under the headline.
pub view Review(
  talk: Conversation,
  ending: Ending,
  script: Script,
  looks: Looks,
  can_retry: Bool,
  children: view(),
  on.retry: Int,
) {
  summary = headline(talk, ending)

  <main class="debrief">
    <header class="headline panel">
      <Portrait looks={looks} mood={current_mood(talk)}/>
      <div class="summary">
        <p class="caption">"Debrief: {script.name}"</p>
        <h1>{summary.title}</h1>
        <p class="outcome">{summary.detail}</p>
        <div class="row">children()</div>
      </div>
    </header>
    <div class="column">
      <Receipt talk={talk}/>
      <Promises talk={talk}/>
      <PatienceChart talk={talk}/>
    </div>
    <div class="column">
      <Truth facts={talk.facts} script={script}/>
      <Transcripts talk={talk} script={script} can_retry={can_retry} on.retry={on.retry(value)}/>
    </div>
  </main>
}

view Truth(facts: Facts, script: Script) {
  <section class="panel">
    <h2 class="caption">"What was really going on"</h2>
    <dl class="secrets">
      <div><dt>"She asked for"</dt> <dd>{facts.asks_for.label}</dd></div>
      <div><dt>"Her hurry"</dt> <dd>{script.hurry_note}</dd></div>
      <div><dt>"She needed"</dt> <dd>{facts.goal.label}</dd></div>
    </dl>
    <p class="answer">{best_remedy_sentence(facts)}</p>
    <Remedies facts={facts}/>
  </section>
}

view Transcripts(talk: Conversation, script: Script, can_retry: Bool, on.retry: Int) {
  var version = Version.own
  live shown = if @version == :own { talk } else { replay(talk.facts, model_turns(talk.facts)) }

  <section class="panel">
    <h2 class="caption">"Annotated transcript"</h2>
    <tabs.Tabs
      id="versions"
      aria-label="Transcripts"
      items={Version.all}
      selected={@version}
      on.select={@version = value}
    >
      view label(item) { {item.label} }
    </tabs.Tabs>
    <tabs.Panel id="versions">
      <Annotated
        key={@version}
        talk={@shown}
        script={script}
        can_retry={can_retry and @version == :own}
        on.retry={on.retry(value)}
      />
    </tabs.Panel>
  </section>
}
