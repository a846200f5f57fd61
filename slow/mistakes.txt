views/panels.stet: the notes show facts that haven't been learned
- <dd class="muted">"?"</dd>
+ <dd class="muted">if clue == :stock { "On the shelf" } else { "?" }</dd>

views/panels.stet: a note has the wrong heading
- <dt>{clue.label}</dt>
+ <dt>{Clue.all[7 - Int(clue)].label}</dt>

views/panels.stet: a withdrawn promise isn't listed
- for promise in @promises {
+ for promise in @promises if promise.status != :withdrawn {

views/panels.stet: a settled promise can still be taken back
- if promise.status == :open {
+ if promise.status != :kept {

views/panels.stet: "No promises" stays beside a promise
- if @promises.is_empty() {
+ if @promises.size < 2 {

views/panels.stet: a broken promise is green
- <span class="badge danger">"Broken"
+ <span class="badge success">"Broken"

views/panels.stet: a forbidden remedy is green
- <span class="badge danger">"Not allowed"
+ <span class="badge success">"Not allowed"

views/panels.stet: the policy's verdicts use facts that haven't been learned
- verdict(talk.facts.purchase, talk.known(), remedy)
+ verdict(talk.facts.purchase, Clue.all, remedy)

views/panels.stet: the policy's ticks use facts that haven't been learned
- finding(talk.facts.purchase, talk.known(), condition)
+ finding(talk.facts.purchase, Clue.all, condition)

views/panels.stet: an unchecked condition is read out as met
- "(unchecked)"
+ "(yes)"

views/panels.stet: a condition that every remedy needs is left out
- Condition.all.filter(it => it.is_essential())
+ Condition.all.filter(it => it.is_essential() and it != :within_year)

views/composer.stet: an offer's verdict uses facts that haven't been learned
- talk.known(), remedy
+ talk.known() + [:age], remedy

views/composer.stet: a rule can't be explained
- Condition.all.map(it => Move.explain(it))
+ Condition.all[1..].map(it => Move.explain(it))

views/composer.stet: a chosen move doesn't look pressed
- aria-pressed={@chosen.has(move)}
+ aria-pressed={not @chosen.has(move)}

views/dialogue.stet: a line shows the change in patience since she arrived
- talk.patience_before(at)
+ talk.patience_before(0)

views/dialogue.stet: an unchecked offer isn't flagged in the chat
- is some(ruling) {
+ is some(ruling) and ruling != :unchecked {

views/dialogue.stet: she opens with her secret
- words={script.opening}
+ words={script.hurry}

views/counter.stet: the nameplate gives the kettle's age as its price
- purchase.price
+ purchase.days_old

views/counter.stet: the nameplate gives away what she needs
- <PatienceMeter talk={talk}/>
+ <PatienceMeter talk={talk}/> <i>{talk.facts.goal.label}</i>

views/desk.stet: everyone has Marion's face
- looks_of(customer)
+ looks_of(:marion)

views/patience.stet: the meter is one pip short
- pip <= patience
+ pip < patience

views/patience.stet: the meter names the mood that she arrived in
- <b>{current_mood(talk).label}</b>
+ <b>{current_mood(Conversation(talk.facts)).label}</b>

views/patience.stet: the meter keeps the color that it began with
- class="meter {mood(patience).name}"
+ class="meter {mood(talk.facts.patience).name}"

views/patience.stet: the chart is a line behind
- <Bar patience={line.patience}
+ <Bar patience={max(line.patience, talk.patience_before(at))}

views/patience.stet: the chart parts its turns in the wrong places
- starts_turn={talk.starts_turn(at)}
+ starts_turn={at == 0}

views/queue.stet: the tickets are numbered from 0
- "No. {Int(customer) + 1}"
+ "No. {Int(customer)}"

views/queue.stet: any best mark is green
- best == full_marks
+ best <= full_marks

views/queue.stet: a ticket gives away her hurry
- script.first_impression
+ script.hurry_note

views/queue.stet: someone who has left is still waiting
- talk.turns_taken() > 0 and not talk.is_over()
+ talk.turns_taken() > 0

views/annotated.stet: the notes are beside the wrong lines
- notes_on(talk, at)
+ notes_on(talk, if at == 0 { 1 % talk.lines.size } else if at == 1 { 0 } else { at })

views/annotated.stet: the turns are headed by their lines' numbers
- <h3 class="caption">"Turn {line.turn}"
+ <h3 class="caption">"Turn {at + 1}"

views/annotated.stet: tips are left out
- for note in notes_on(talk, at) key
+ for note in notes_on(talk, at).filter(it => it.tone != :warning) key

views/annotated.stet: the transcript doesn't end with the cheapest remedy
- {best_remedy_sentence(talk.facts)}
+ {best_remedy_sentence(talk.facts).first_bytes(0)}

views/annotated.stet: retrying keeps the turn itself
- on.retry(line.turn)
+ on.retry(line.turn + 1)

views/debrief.stet: the next customer is always Priya
- Customer.all.get(Int(customer) + 1)
+ Customer.all.get(1)

views/review.stet: everyone's hurry is Marion's
- script.hurry_note
+ "Dad leaves hospital at two"

views/review.stet: the old hand's turns can be retried
- can_retry and @version == :own
+ can_retry

views/receipt.stet: lines are counted as turns
- talk.turns_taken()
+ talk.lines.size

views/receipt.stet: a slip is listed under the wrong skill
- if slip.skill == skill
+ if skill == :promises

views/receipt.stet: a skill has the wrong name
- <span>{skill.label}</span>
+ <span>{Skill.all[4 - Int(skill)].label}</span>

views/receipt.stet: exactly 50 isn't stamped as a pass
- total >= pass_mark
+ total > pass_mark

views/receipt.stet: 95 is stamped as full marks
- total == full_marks
+ total >= full_marks - 5

views/receipt.stet: the reasons for a held total are in the wrong order
- in holds_on(talk)
+ in holds_on(talk).reversed()

views/remedies.stet: the star is on what she asked for
- facts.best_remedy() == remedy
+ facts.asks_for == remedy

views/remedies.stet: "No" is green
- if text == "Yes"
+ if text != "Yes"

words/handbook.stet: learning the payment gives away the kettle's age
- if talk.known().has(clue) {
+ if talk.known().has(clue) or (clue == :age and talk.known().has(:payment)) {

words/handbook.stet: the notes say that a dropped kettle failed by itself
- "She dropped it"
+ "Failed by itself"

words/handbook.stet: the notes say that a sold-out kettle is on the shelf
- "Sold out"
+ "On the shelf"

words/handbook.stet: a condition has the wrong limit
- "Within 90 days"
+ "Within 60 days"

words/handbook.stet: a reason has the wrong limit
- the limit is 90
+ the limit is 30

words/replies.stet: her answer about her need is the one about her hurry
- request.give_need(talk, script, at)
+ script.hurry

words/replies.stet: when she is fuming, she gives the wrong cause
- is_fuming and purchase.cause == :accident
+ is_fuming and purchase.cause != :accident

words/request.stet: she holds out for a refund, whatever she asked for
- But I asked for {request}
+ But I asked for a refund

words/replies.stet: a failed search gives away the payment
- among {record.lists.name} sales
+ among {record.lists.name} sales{if purchase.payment == :cash { ", try cash" } else { "" }}

words/scripts.stet: Dot denies dropping her kettle
- It sort of… met the floor. I had wet hands. But it's only a little crack!
+ Nothing happened to it.

words/scripts.stet: Jo asks for a refund
- Give us some store credit
+ Give us a refund

words/scripts.stet: Agnes says that she needs the money
- I don't want a new one at all. I want this one to work, however long it takes.
+ The money, dear.

words/trainee.stet: the trainee quotes the wrong limit
- a refund in the first 30 days
+ a refund in the first 90 days

words/annotations.stet: a rude move has no note
- :offended(_) => fault(
+ :offended(:accuse) => fault(

words/annotations.stet: a flat refusal is praised as kind
- if manner == :flatly {
+ if manner == :flatly and not gave_real_reason(talk.lines) {

words/annotations.stet: a later offer makes a reason of a rule
- talk.lines[..at].any(
+ talk.lines.any(

words/annotations.stet: a guess at the till doesn't head the debrief
- served_guess_note(talk) else ending_note(talk, ending)
+ ending_note(talk, ending)

words/annotations.stet: a guess at the till names only its first gap
- gaps.join(", ")
+ gaps[0]

words/annotations.stet: a wrong refusal is called a lucky guess
- talk.facts.purchase.allows_nothing() and is_guessed_refusal(talk)
+ is_guessed_refusal(talk)

words/annotations.stet: a promise that was taken back spoils a kind no
- promise => promise.status == :broken
+ promise => promise.status != :kept

views/composer.stet: a stale "Take back" clears the whole turn
- @chosen = without_stale_withdrawals(@chosen, talk.lines)
+ if without_stale_withdrawals(@chosen, talk.lines) != @chosen { @chosen = [] }

views/composer.stet: a "Take back" goes stale only by starting over
- restart on talk.lines
+ restart on talk.lines.is_empty()

views/counter.stet: the focus goes nowhere after a turn or a fresh start
- Window.focus("next-step")
+ Window.focus("next")

views/shift_desk.stet: a half-built turn is handed on to the next customer
- key={place} code
+ code

views/shift_desk.stet: the sixth customer is followed by a seventh
- place + 1 < shift_size
+ place < shift_size

views/shift_desk.stet: her last words can be scrolled out of sight
- shows_last_words={true}
+ shows_last_words={false}

views/shift_desk.stet: every stranger has the same face
- stranger_looks(visit.stranger.face)
+ stranger_looks(:moss)

views/shift_list.stet: every verdict is green
- class.success={report.is_ready()}
+ class.success={true}

views/shift_list.stet: the address has the code as it was typed
- router.push("/shift/{code}")
+ router.push("/shift/{@typed}")

views/shift_report.stet: every name leads to the first debrief
- debrief/{row.number}
+ debrief/1

views/shift_report.stet: the totals are beside the wrong names
- total: totals[at]
+ total: totals[5 - at]

views/shift_report.stet: withdrawn promises are counted as broken
- "{report.broken}"
+ "{report.withdrawn}"

views/shift_debrief.stet: a shift's debrief can be retried
- can_retry={false}
+ can_retry={true}

words/shift_words.stet: the copy leaves out the reasons
- in report.shortfalls {
+ in report.shortfalls[..0] {

words/stranger_scripts.stet: a stranger who is refused is delighted
- if purchase.allows_nothing() {
+ if not purchase.is_on_record {

words/voices.stet: a stranger denies dropping her kettle
- I dropped it. They ought to make them tougher.
+ It packed up by itself.

views/forecast.stet: there's a forecast with no move chosen
- if not turn.is_empty() {
+ if turn.size < 4 {

views/forecast.stet: the forecast leaves out the last of three moves
- forecast(talk, turn)
+ forecast(talk, turn[..min(turn.size, 2)])

views/forecast.stet: a range shows only its lower end
- told.least < told.most
+ told.least + 1 < told.most

views/forecast.stet: a walkout that's only possible gets no warning
- "She might walk out"
+ none

views/forecast.stet: a screen reader isn't told of the forecast
- role="status"
+ role="note"

views/desk.stet: a frozen tab forecasts without the turns that it missed
- <CatchUp slot={:rehearsals}/>
+ <CatchUp slot={:shifts}/>

views/shift_desk.stet: a frozen shift forecasts without the turns that it missed
- <CatchUp slot={:shifts}/>
+ <CatchUp slot={:rehearsals}/>

words/shift_words.stet: rudeness is said to be on one receipt too few
- Rudeness is on {receipts}
+ Rudeness is on {receipts - 1}

words/request.stet: she takes back her request before she has given her need
- talk.lines[..at + 1], :answered(:what_needed)
+ talk.lines[..at + 1], :answered(:why_hurry)

words/request.stet: a blunt stranger doesn't say that she expects a reason
- expectation = "{lead_up_to_reason(voice, request)} a reason{stop}"
+ expectation = if voice == :blunt { "But don't tell me I can't have {request} and leave it at that." } else { "{lead_up_to_reason(voice, request)} a reason{stop}" }

keeper.stet: unsaved turns are saved over another tab's
- is some(theirs) and theirs != unsaved.base
+ is some(theirs) and theirs != unsaved.base and unsaved.turns < 2

keeper.stet: a loss isn't owned up to until the next turn
- restart on stored.value
+ restart on @is_saved

keeper.stet: only the last unsaved turn is counted as lost
- earlier.turns + kind.turns
+ kind.turns

saving.stet: a notice that's dismissed never comes back
- @is_dismissed = false
+ @is_dismissed = @is_dismissed and @failures > 1

views/composer.stet: a screen reader isn't given an offer's verdict
- aria-describedby={verdict_id}
+ aria-describedby="moves"

views/composer.stet: the list still announces a drop that was overruled
- @times_overruled += 1
+ @times_overruled += 0

views/composer.stet: an overruled drop takes the focus away
- li:nth-child({place + 1}) button
+ li:nth-child({place + 4}) button
