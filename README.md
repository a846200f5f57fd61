# Returns Desk Rehearsal

Nine customers are queueing at a returns desk. Each has a broken kettle, no receipt, and a reason for hurrying that she hasn't mentioned. You talk her through the return, while the page tracks what you learned, what you promised and what store policy allows.

Pick a customer, and build each turn from up to three moves: ask, acknowledge, look up, explain, offer or finish. When she has left, the debrief gives your marks and an annotated transcript, with repeated questions, promises that couldn't be kept and the cheapest permitted remedy that would have satisfied her. From there you can retry from any turn, or read how an old hand would do it. Your conversations and best marks are saved in the browser. When you know the nine, work a shift of strangers, and get a report for your trainer.

It's written in Stet, whose pages are experimental, and has been tried only in Chromium. These need Node 22.15 or later, and the tests need Chromium.

    stet run --watch    # serves the page, and prints its address
    stet test
    stet prove
    stet release        # writes the site to site/dist

There's no server. Host site/dist at the top of a site that answers unknown paths with index.html.

## The store's policy

Every remedy needs a sale that's on record, a fault that wasn't an accident, and a kettle that's at most 365 days old.

| Remedy | Also needs | Costs the store |
|-|-|-|
| Spare base | a fault in the base | $6 |
| Repair | | $14 |
| Repair, with a loan kettle | | $19 |
| Replacement | at most 90 days, and stock | 60% of the price |
| Store credit | at most 90 days | 80% of the price |
| Refund | at most 30 days, and payment by her card | the price |

## The forecast

While a move is chosen, a forecast by "Say it" gives her patience now and after the turn, as in "Patience 9 → 10". It counts the moves in order, the limit of 12, her wait and a promise to be quick that runs out. If the turn finishes the conversation, it gives what she leaves with. If she would walk out it says so, and "Say it" still works. It's never wrong, and building a turn changes nothing in the conversation or in what's saved.

**It gives a range where one figure would give away a fact that hasn't been learned.** Otherwise a trainee could choose each search or offer without saying it, and read off how she paid or what she needs, even in a shift. So before Marion has said how she paid, every search reads "Patience 9 → 5 to 6", with "Depends on what you haven't learned". If only some of the range is a walkout, it warns "She might walk out". Like the policy's verdicts, it goes by your notes as they stand, and not by her hints or by what the turn itself would find out.

## Outcome and cost

The right outcome is to ring up a permitted remedy, or to refuse if there is none. It earns 40 marks, and 15 more for cost unless a cheaper permitted remedy would have satisfied her. An overspend earns 15 times the cheapest cost over the cost paid, rounded down, so $19 where $14 would do earns 11. Any other outcome earns nothing for either.

## Passing

A pass takes 50 marks of 100. The total is the sum of the five skills, but it's held to 49 when any of these is true:

- **No marks for courtesy.** Courtesy is 0 of 15, however the conversation ended.
- **Refused without checking.** When the refusal was spoken, some remedy still showed as "Allowed" or "Unchecked". If policy allows no remedy, that line gains the note "Refused on a guess", which doesn't change the headline.
- **Served without checking.** She was served a remedy that still showed as "Unchecked" as it was rung up. That line keeps its note on cost, and gains "Served on a guess", which names just the conditions left unchecked and heads the debrief.
- **Broke a promise to help.** A promise of a remedy, or to put it right, ended broken. Breaking one to be quick or to find the sale costs just the marks for promises. After any broken promise, what would have been "A kind no" is "Kind, but a promise was broken".

What was learned earlier in the same turn counts as known. When the total is lowered, the receipt gives each reason just above it, in this order. The stamp and any new best mark go by the held total. A best mark that's already saved is never lowered.

## Shifts

A shift is the assessed part: one try each at six strangers, and then a report for the trainer. "Work a shift" takes a code of 1 to 12 letters (A to Z) or digits, whatever their case and the spaces around them. A trainer can share the code, or its address, such as /shift/MONDAY1.

The code alone decides the six, in any browser. Policy allows no remedy for one or two. Each of the others has a permitted remedy that would satisfy her, and they have at least three different cheapest ones between them. At least one kettle is 30, 31, 90, 91, 365 or 366 days old, and patience runs from 4 to 9. No two share a name, a portrait or a reason for hurrying, and none is one of the nine.

They come in order, with the same moves, patience and marks as the nine. Each turn is saved and can't be unsaid, and there are no marks or debriefs until all six have left. Several shifts can be under way, and none changes what's saved about the nine.

| The report's | Is |
|-|-|
| Average | the mean of the six totals, rounded down |
| Verdict | "Ready for the desk" if the average is at least 75, no total is under 50 and "Was rude to her" is on at most one receipt. Otherwise "Not yet", with each reason, in that order |
| Overspend | the cost paid less the cheapest that would have done, added up over those who were served |
| Promises | how many were kept, withdrawn and broken |
| Habits | each slip or hold that's printed on two or more receipts, the most frequent first, and ties in the receipt's order |

**The limit of "one try":** a shift is saved only in the browser where it's worked. Another browser, or cleared storage, allows a fresh try at the same six. So does a reload, for turns that storage has had no room for. The copied report is plain text, which anyone could edit.

## When storage is full

Every turn that can't be saved brings up a notice, even if the last was dismissed, and she can still be served meanwhile. Once there's room, the tab's next turn saves all of its turns, with the nine and in every shift, and keeps what other tabs have saved. Until then, reloading or closing the tab loses them.

If another tab has meanwhile changed the same shift, or the same one of the nine, what it saved stands. The first tab shows that, and says how many of its own turns were lost there.

## Known limits

- "A kind no" can head a receipt with no marks for courtesy.
- "Say it", clicked while a move is still picked up by the keys, says the old order.
- A save that can't be read is passed over with no notice.
- A very short window leaves little room for the conversation.

## The rules that it keeps

The proofs hold for any customer and any turns. These limits apply to them all:

- **What's drawn and saved is only tested.** The proofs cover the rules, and not the page that shows their answers. They don't rule out a panic or a hang.
- **A save can be lost, and its turns with it.** That can happen with no notice if two tabs save within a few milliseconds. A browser that's killed can also lose the last minute of work on the nine.
- **No proof reads the written lines and notes.** Tests look through them for known phrases, so a reworded line still needs a reader.

### The conversation

- **Her facts never change during a conversation.** Proved. That her lines agree with them is only tested.
- **Once she has given her need, nothing that she says contradicts it, or what she'll accept.** Only tested, on drawn codes and turns. Those tests look for her asking for a request that she would turn down, or holding out for a reason that she never said she expects.
- **The same turns always bring the same replies.** The compiler checks that her replies can't depend on a clock, a random number or storage. It's proved that the transcript has just your moves, in order, until she leaves, and that a turn never alters her earlier reactions. That their wording stays the same too is only tested.
- **She walks out just when her patience runs out.** Proved. How much each reaction changes it is only tested.
- **She only ever leaves with a remedy that the policy allows and that satisfies her.** Proved. The table of what satisfies whom is only tested.
- **A fact counts as learned just when a move has shown it.** Proved.
- **A verdict of "Allowed" or "Not allowed" is always right.** Proved.
- **The desk shows no fact that hasn't been learned.** It's proved that your notes, the policy's ticks and verdicts and the forecast don't depend on such a fact, and that none is put into the wording of a reaction. But she can still hint: a search finds no match, she turns down an offer, or her hurry suggests her need.
- **Every promise is listed as kept, withdrawn or broken.** It's proved which moves make, keep, withdraw and break a promise, that each is listed once, that a settled one never changes, and that none is open once she has left. It's proved too that a promise to be quick allows just three more turns, that two remedies are never open at once, and that a remedy counts as kept only if she left with it.

### Building a turn

- **The forecast is never wrong.** It's proved that saying the turn leaves her at its figure, or within its range. She never walks out without a warning, and always does after "She would walk out". That it keeps up with other tabs is only tested, and it misses a turn that one saves within a few milliseconds of "Say it".
- **The forecast gives one figure whenever your notes settle it.** Proved. It ignores her hints, so a range can include a result that she has already ruled out.
- **Building a turn changes nothing.** The compiler checks that the forecast can't alter the conversation or reach storage. That choosing moves saves nothing is only tested.
- **Choosing a move adds it if there's room, or removes it.** It's proved that no other move comes or goes, except that one finish replaces another, and that no move is put after the finish. The order of the others is only tested, as is reordering them.
- **A finish stays last, and a dropped move is announced in the place that it has.** Only tested, for every drop in a turn of three moves, by the keys, by taps and by dragging.
- **A chosen "Take back" is dropped once its promise isn't open.** It's proved that just those moves are dropped. That this happens at once is only tested.

### The marks

- **A courteous refusal earns full marks when the policy allows no remedy.** Proved, with "courteous" as defined below: you have to learn the fact before you explain the rule. It's proved too that two turns can earn those marks, however little patience she has. That the old hand earns 100 with each of the nine is only tested.
- **Nobody passes with no marks for courtesy, or by refusing or serving on a guess.** Proved. Whoever passes by refusing had learned something that rules out every remedy, and whoever passes by serving had learned every fact that the remedy depends on.
- **Nobody passes by breaking a promise of a remedy or to put it right.** Proved. Whoever passes had delivered each such promise, taken it back or agreed on another remedy in its place.
- **Nobody passes who fails to serve someone whom the policy could help.** Proved.
- **Every rude move, repeated question and unchecked or forbidden offer is marked as one, and nothing else is.** Proved. So is that any such slip, broken promise or overspend rules out full marks, and that two rude moves rule out a pass.
- **The marks for outcome and cost are as described above.** Proved, as are those for courtesy and promises. The marks for understanding, and what each remedy costs, are only tested.
- **The total differs from the sum of the skills only when the receipt says why.** It's proved that the total is as described under "Passing", and that there's a reason to give just when it isn't the sum. Which reasons are given, and their order, are only tested.
- **The debrief recommends the cheapest permitted remedy that would satisfy her.** Proved.
- **Praise has to be earned.** It's proved that a refusal's headline is never praise after a rude move or a broken promise, and that she never leaves at ease after a rude move. A rule that she accepts is praised just when it rules out what she asked for, or an offer already made. The other notes and headlines are only tested.

### Shifts and their reports

- **A trainee who goes only by what the desk shows can earn 100 with every customer of every code.** Each stranger is drawn again until she has either no permitted remedy or one that suits her. It's proved that four careful turns then earn 100, if the trainee knows which remedies meet her need. That the screen gives all that those turns need is only tested, on two whole shifts. That the old hand earns 100 is only tested, on the codes 1 to 1000.
- **A code always brings the same six.** The compiler checks that they and their lines depend on nothing but the code. A test pins the six of 1,002 codes, so that a later edit can't change them unnoticed.
- **The six are mixed as described under "Shifts".** It's proved that each has 4 to 9 patience, and that no two share a name, a face or a hurry. The number to be refused, the three different remedies and the borderline age are checked on every deal, which is made again until they hold. It's only tested that a deal ends, that none is one of the nine, and that her looks and place don't give away the answer.
- **Nothing on the page can unsay a turn said in a shift.** It's proved that no change to a shift removes or alters a turn, though a lost save still can. It's proved too that a turn goes only to the customer it names, and only while she is at the desk. That the page names the one on the screen, and drops a half-built turn when she goes, is only tested.
- **No marks until all six have left, and no customer before her turn.** It's proved that a customer comes only once those before her have left, and the report only once all six have. That no address shows more is only tested.
- **Nobody who was rude to two customers in a shift is "Ready for the desk".** Proved, from the moves that they heard. That the report, its copy and the list of shifts show that verdict is only tested.
- **The report always agrees with its six receipts.** Proved for the totals, the average, the verdict and which reasons it has, the overspend, the promises, and the habits and their order. So is that nobody is "Ready for the desk" who failed to serve someone whom the policy could help. It's only tested that the reasons are in order, that the habits count just the lines that the receipts print, and that the copied text matches.

### Saving

- **A turn that storage had no room for is saved later, or the page says that it wasn't.** Only tested, partly by comparing two tabs with a plain model while storage fills and empties. It's proved that taking in one shift's unsaved turns changes no other shift, and checked on every call that it unsays none that are saved.

### Testing what's drawn

In windows from 360 pixels wide, tests check that each offer's name and verdict stay inside its button, and that the chosen moves, the forecast and "Say it" are clear of each other.

To check the page's tests, slow/plant_mistakes.py plants each of 98 mistakes in a copy of the views, the wording or the saving, and fails unless a test catches it. They're listed in slow/mistakes.txt, and none is in a style sheet or the portraits' artwork. It needs Python 3 and takes over an hour, so the gate doesn't run it. After you change a view or its tests, run just its mistakes, as in `slow/plant_mistakes.py views/receipt`.

## Where the brief was silent

- **A promise** is an offer that she accepts, or an assurance that she takes: to be quick, to find the sale or to put it right. It shows as open until it's settled. An offer that she turns down isn't a promise, though it's still checked against the policy. Nor is repeating an open promise, or promising to find a sale that's been found.
- Agreeing on a second remedy withdraws the first. A promise to be quick allows three more turns. It's broken if they run out or she walks out, and its note says which came first.
- **Taking a promise back** costs patience but no marks, since owning up is what we teach. A new promise to be quick has its own deadline.
- **A chosen "Take back"** leaves the turn as soon as the page shows that its promise isn't open, as when another tab starts over. The other moves stay, in order. It goes by what was promised, so it stays if another tab closes that promise and makes it again in one turn.
- **A courteous refusal** is one that learns a fact that leaves no remedy, then explains that rule, and then refuses kindly, with no rudeness, repeated question, offer of a remedy or broken promise on the way. You don't have to uncover her hurry.
- **A reason** is praised in the transcript only if it rules out what she asked for, or something that you had already offered. She follows any other rule that her kettle fails, but its note says that it's beside the point.
- **A rule that's quoted too soon,** before its fact is learned, isn't a reason. **One that doesn't apply** costs patience, but no marks.
- **A question is repeated** if she has already answered it. Asking for the receipt always is, since she said that she had none. Asking again after a dodge isn't a repeated question.
- **A fact is learned** from her answer or from a look-up. She gives her hurry only after an apology, and her need only after her hurry. The right record shows whether there was a sale, and if there was, the age and the payment. The bench shows the cause and the broken part, and the shelf shows the stock.
- **Her reactions may hint** at what hasn't been learned, as when she fidgets or turns down an offer. None of that fills in your notes.
- **Until she has confided her need, she stands by her request,** even if it wouldn't meet that need.
- **A stranger whose request wouldn't meet her need** says so as she gives it, and that she still expects a reason if she can't have her request. Those words are the same whether or not policy allows it. From then on she may ask for the reason, but never for the thing itself. If she has had the reason already, she adds that she has.
- **Store credit doesn't suit Inês,** who wants nothing more to do with our shops.
- **A rude move** is accusing her, asking her to calm down, lecturing her about receipts or refusing flatly.
- **Her own farewell** is for a trainee who has heard her hurry and hasn't been rude. Anyone else gets a plain goodbye, or a cool one.
- At the desk she takes your word that a spare base will mend her kettle. The debrief says that one suits her only if the fault is really in the base.
- You can offer what the policy forbids, but the till won't ring it up. An offer that you hadn't checked loses marks even if it turns out to be allowed.
- **"Try again" and "Retry from turn"** don't ask first, and a half-built turn isn't saved.
- **A screen reader** is told each new forecast, as a status, and nothing when the forecast goes. An offer's button gives its verdict as its description. The tests check the markup, and no real screen reader has been tried.
- **A desk reads what's saved again** whenever its tab is shown, since a frozen tab misses the others' turns.
- **"Start over", a retry and "Next customer"** wait for room as a turn does, and each of them saves what's waiting if it can. If another tab overtakes one of those alone, no turn was lost and there's no notice. An unsaved best mark is lost with its turns. If storage is cleared, whatever has unsaved turns is saved again whole.
- **The focus** goes to the next step after "Say it", and to the same place after "Start over" is confirmed.
- **A shift is begun** by its first turn, which fixes its position in the list once it's saved. Opening a code saves nothing.
- **"Next customer" and "Read your report" are saved,** so her last words are still there after a reload, and other tabs move on too. Until "Read your report" is pressed, the shift is listed as "Customer 6 of 6", and its debriefs stay shut. Either press puts the focus at the top of what comes next.
- **Strangers vary** within each shift in price, age, payment, broken part, stock, request and need, and have one each of patience 4 to 9. Whoever has to be refused fails just one of the three rules that every remedy needs, so the cause and the record vary only from shift to shift.
- **Across shifts,** the 26 names, 12 faces, 8 voices and 20 hurries come round again, with other facts.
- **If the browser won't copy the report,** the page shows the text to copy by hand. No test covers that, since a test's browser always copies.

## The code

- site/src/rules has the policy, the conversation, the forecast, the promises, the marks, the deal of a shift and its report, with no vars or views.
- site/src/words turns those into dialogue and notes.
- site/src/guarantees has the lemmas that state the rules by the trainee's moves. The page doesn't run them.
- site/src/views draws them, and site/src/rehearsals.stet and shifts.stet hold the saved state. keeper.stet holds what there has been no room for, and saving.stet the notices about it.

The page uses Stet's look, icons, tabs, dialog, extra/sortable and extra/data_table. It leaves out widgets/tooltips, since its hints have to be in sight on a touch screen, and widgets/toasts, since every result appears in the conversation. Nor do toasts suit the notices about saving: one with just "Dismiss" can't be taken down once the turns are saved, and another would pile up at each turn. It leaves out widgets/shortcuts too, since the moves are too many to give keys to, and Tab and the arrows reach them all. The policy panel, the receipt, the habits and the shifts on the first screen are lists and not data tables, since their entries have no columns in common beyond a name and a figure.
