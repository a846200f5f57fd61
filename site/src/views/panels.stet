// What the page tracks for the trainee: what's been learned, promised and allowed.
import icons { Icon }
import ../rules/clues { Clue, Verdict, finding, verdict }
import ../rules/conversation { Conversation }
import ../rules/policy { Condition, Remedy, depends_on }
import ../rules/promises { Status, ledger }
import ../words/handbook { condition_label, how_to_keep, noted, remedy_summary }
import ../words/scripts { Script }
import ../words/trainee { pledge_label }

pub view Learned(talk: Conversation, script: Script) {
  <section class="panel">
    <h2 class="caption">"What you learned"</h2>
    <dl class="clues">
      <dt>"Asks for"</dt>
      <dd>{talk.facts.asks_for.label}</dd>
      for clue in Clue.all {
        <dt>{clue.label}</dt>
        if noted(talk, script, clue) is some(note) {
          <dd class="known">{note}</dd>
        } else {
          <dd class="muted">"?"</dd>
        }
      }
    </dl>
  </section>
}

pub view Promises(talk: Conversation) {
  live promises = ledger(talk.lines)

  <section class="panel">
    <h2 class="caption">"What you promised"</h2>
    if @promises.is_empty() { <p class="muted">"No promises."</p> }
    <ul class="bare">
      for promise in @promises {
        <li class="entry promise">
          <b>{pledge_label(promise.pledge)}</b>
          <small class="muted">"turn {promise.turn}"</small>
          <StatusBadge status={promise.status}/>
          if promise.status == :open {
            <p class="muted">"{how_to_keep(promise)}, or take it back under Offer."</p>
          }
        </li>
      }
    </ul>
  </section>
}

view StatusBadge(status: Status) {
  match status {
    :open => <span class="badge primary">"Open"</span>
    :kept => <span class="badge success">"Kept"</span>
    :withdrawn => <span class="badge warning">"Withdrawn"</span>
    :broken => <span class="badge danger">"Broken"</span>
  }
}

pub view Policy(talk: Conversation) {
  <section class="panel">
    <h2 class="caption">"What policy allows"</h2>
    <div class="entry">
      <b>"Every remedy needs"</b>
      <Conditions talk={talk} conditions={Condition.all.filter(it => it.is_essential())}/>
    </div>
    <ul class="bare">
      for remedy in Remedy.all { <PolicyEntry talk={talk} remedy={remedy}/> }
    </ul>
  </section>
}

view PolicyEntry(talk: Conversation, remedy: Remedy) {
  extras = Condition.all.filter(it => depends_on(remedy, it) and not it.is_essential())

  <li class="entry remedy">
    <b>{remedy.label}</b>
    <small class="muted">"costs us ${talk.facts.purchase.cost(remedy)}"</small>
    <VerdictBadge ruling={verdict(talk.facts.purchase, talk.known(), remedy)}/>
    <p class="muted">{remedy_summary(remedy)}</p>
    if not extras.is_empty() { <Conditions talk={talk} conditions={extras}/> }
  </li>
}

pub view VerdictBadge(ruling: Verdict) {
  match ruling {
    :allowed => <span class="badge success">"Allowed"</span>
    :forbidden(_) => <span class="badge danger">"Not allowed"</span>
    :unchecked => <span class="badge">"Unchecked"</span>
  }
}

view Conditions(talk: Conversation, conditions: [Condition]) {
  <ul class="conditions bare">
    for condition in conditions {
      label = condition_label(condition)
      match finding(talk.facts.purchase, talk.known(), condition) {
        some(true) => <li class="success">
          <Icon name={icons.circle_check}/> {label} <span class="sr-only">"(yes)"</span>
        </li>
        some(false) => <li class="danger">
          <Icon name={icons.circle_x}/> {label} <span class="sr-only">"(no)"</span>
        </li>
        none => <li>
          <Icon name={icons.circle_dashed}/> {label} <span class="sr-only">"(unchecked)"</span>
        </li>
      }
    }
  </ul>
}
