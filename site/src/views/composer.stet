// Where the trainee builds a turn from up to three moves.
import browser
import icons { Icon }
import extra/sortable { Sortable }
import widgets/tabs
import ../rules/clues { verdict }
import ../rules/conversation { Conversation }
import ../rules/draft { finish_last, moves_per_turn, toggled, without_stale_withdrawals }
import ../rules/moves { Assurance, Check, Courtesy, Move, Question, Record, Turn }
import ../rules/policy { Condition, Remedy }
import ../rules/promises { open_promises }
import ../words/trainee { move_label }
import ./forecast { TurnForecast }
import ./panels { VerdictBadge }

table Group   | label: Str    | advice: Str {
  ask         | "Ask"         | "A polite question is free, unless she has answered it or isn't ready to."
  acknowledge | "Acknowledge" | "She won't open up until she feels heard. Each kindness works once."
  look_up     | "Look up"     | "She has to wait while you look. Sales are filed by how they were paid for."
  explain     | "Explain"     | "If she can't have what she asked for, tell her which rule is in the way."
  offer       | "Offer"       | "An offer becomes a promise when she accepts it, so check the policy first."
  finish      | "Finish"      | "Ring up what she has accepted. Before you refuse, explain the real reason."
}

fn choices(group: Group, talk: Conversation) -> List<Move> {
  match group {
    :ask => Question.all.map(it => Move.ask(it)) + [:snap(:accuse)]
    :acknowledge => Courtesy.all.map(it => Move.acknowledge(it)) + [:snap(:calm_down)]
    :look_up => Record.all.map(it => Move.search(it)) + Check.all.map(it => Move.check(it))
    :explain => Condition.all.map(it => Move.explain(it)) + [:snap(:blame_receipt)]
    :offer => Remedy.all.map(it => Move.offer(it))
      + Assurance.all.map(it => Move.assure(it))
      + open_promises(talk.lines).map(it => Move.withdraw(it.pledge))
    :finish => [:ring_up, :refuse(:kindly), :refuse(:flatly)]
  }
}

pub view Composer(talk: Conversation, on.say: Turn) {
  var group = Group.ask
  var chosen: Turn = []

  // Another tab can settle a promise, or start over, while this turn is being built.
  task drop_stale_withdrawals {
    restart on talk.lines

    @chosen = without_stale_withdrawals(@chosen, talk.lines)
  }

  fn say_turn() {
    on.say(@chosen)
    @chosen = []
  }

  <section class="composer" aria-label="Build your turn">
    <tabs.Tabs
      id="moves"
      aria-label="Kinds of move"
      items={Group.all}
      selected={@group}
      on.select={@group = value}
    >
      view label(item) { {item.label} }
    </tabs.Tabs>
    <tabs.Panel id="moves">
      <p class="advice muted">{@group.advice}</p>
      <div class="choices">
        for move in choices(@group, talk) key move_label(move) {
          <Choice talk={talk} move={move} chosen={edit @chosen}/>
        }
      </div>
    </tabs.Panel>
    <div class="tray">
      <Draft chosen={edit @chosen}/>
      <div class="outlook"><TurnForecast talk={talk} turn={@chosen}/></div>
      <span class="count muted">"{@chosen.size} of {moves_per_turn}"</span>
      <button class="primary" disabled={@chosen.is_empty()} on.click={say_turn()}>"Say it"</button>
    </div>
  </section>
}

view Choice(talk: Conversation, move: Move, edit chosen: Turn) {
  verdict_id: HtmlName? = if move is :offer(remedy) { "verdict-{remedy.name}" } else { none }

  <button
    class="choice"
    aria-label={move_label(move)}
    aria-describedby={verdict_id}
    aria-pressed={@chosen.has(move)}
    disabled={toggled(@chosen, move) == @chosen}
    on.click={@chosen = toggled(@chosen, move)}
  >
    if move is :offer(remedy) {
      <span class="name">{remedy.label}</span>
      <span id={verdict_id} class="verdict">
        <VerdictBadge ruling={verdict(talk.facts.purchase, talk.known(), remedy)}/>
      </span>
    } else {
      {move_label(move)}
    }
  </button>
}

// A drop that would have put something after the finish, and the turn as it was left.
data Overruled { label: Text, place: Size, turn: Turn }

// The list announces a move where it was let go, and can't be told that it ended up elsewhere. So
// after such a drop the list is made afresh, which silences it, and this view gives the real place.
view Draft(edit chosen: Turn) {
  var overruled: Overruled? = none
  var times_overruled = 0

  task forget_old_place {
    restart on @chosen

    if @overruled?.turn != @chosen { @overruled = none }
  }

  fn drop_move(dropped: sortable.Move<Text>) {
    dropped.apply(edit @chosen, move => move_label(move))
    turn = finish_last(@chosen)
    if turn == @chosen { return }

    @chosen = turn
    place = turn.find_where(move => move_label(move) == dropped.id) else panic("it was just moved")
    @overruled = Overruled { label: dropped.id, place, turn }
    @times_overruled += 1
    focus_handle(place)
  }

  action focus_handle(place: Size) {
    restart if running

    await next_draw()
    if document.query_selector(".draft li:nth-child({place + 1}) button") is some(handle) {
      handle.focus()
    }
  }

  <div class="draft">
    if @chosen.is_empty() {
      <span class="muted">
        "Pick up to {moves_per_turn} moves. Fewer turns cost her less patience."
      </span>
    } else {
      <Sortable
        key={@times_overruled}
        items={@chosen}
        id={move => move_label(move)}
        name={move => move_label(move)}
        label="Your turn"
        flow={:across}
        on.move={drop_move(value)}
      >
        view row(move) {
          <span class="drafted">{move_label(move)}</span>
          <button
            class="ghost icon small"
            aria-label="Remove {move_label(move)}"
            on.click={@chosen.retain(other => other != move)}
          >
            <Icon name={icons.x}/>
          </button>
        }
      </Sortable>
    }
    <div class="sr-only" aria-live="assertive">
      if @overruled is some(drop) {
        <span key={@times_overruled}>
          "Dropped {drop.label}, {drop.place + 1} of {drop.turn.size} in Your turn. A finish stays last."
        </span>
      }
    </div>
  </div>
}
