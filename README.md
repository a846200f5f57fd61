# Returns Desk Rehearsal

This page trains people to work at a shop's returns desk. Each customer has a broken kettle, no receipt, and a reason for hurrying that she hasn't mentioned. You talk her through the return, while the page tracks what you learned, what you promised and what store policy allows.

You first practice on nine customers, as often as you like. You then work a shift of six strangers, with one try at each, and get a report for your trainer. There's no server, so everything is saved in the browser.

## Start it

The page is written in Stet, whose pages are experimental, and has been tried only in Chromium. You need Stet and Node 22.15 or later. Run this in the project's folder, and open the address that it prints.

    stet run --watch

## Serve your first customer

Click "Marion". She says "This kettle is dead and I want a refund. And no, I haven't got the receipt." She has 9 patience, and walks out if it reaches 0.

A turn has up to three moves, which are under the tabs Ask, Acknowledge, Look up, Explain, Offer and Finish. Choose each turn's moves in the order shown, and press "Say it".

| Turn | Tabs and moves | What happens | Patience |
|-|-|-|-|
| 1 | Acknowledge: **Say sorry**. Ask: **Pressed for time?** Acknowledge: **Acknowledge her hurry**. | She tells you that her dad comes out of hospital at two. | 11 |
| 2 | Ask: **What do you need most?** Ask: **How was it paid for?** | She needs a kettle that boils today, and she paid by card. | 10 |
| 3 | Look up: **Search card sales**. Look up: **Test the kettle**. | The sale was 47 days ago, and the jug has a factory fault. The refund now shows as "Not allowed". | 7 |
| 4 | Explain: **Refunds end at 30 days**. Offer: **Repair and loan**. Finish: **Ring it up**. | She accepts, and says "He'll have his tea by three. Thank you, really." | 7 |

Press "Read your debrief". It's headed "Just the right remedy", and your receipt shows 100/100. Its annotated transcript points out repeated questions, promises that couldn't be kept and the cheapest permitted remedy that would have satisfied her. From there you can retry from any turn, or read how an old hand would do it.

Press "Retry from turn 4", and say that turn again with **Store credit** as the offer. She is just as pleased, but it costs the store $48 where $19 would have done, so you earn 90.

## Set a shift, and get its report

1. The trainer makes up a code, such as MONDAY1, and shares it or its address, /shift/MONDAY1.
2. The trainee types it into "Shift code" on the first screen, and presses "Work a shift". MONDAY1 begins with Zofia.
3. The trainee serves each of the six and presses "Next customer", or "Read your report" after the last.
4. The report says "Ready for the desk" or "Not yet". The trainee presses "Copy report", and pastes the text into a message to the trainer. The page sends nothing by itself.

## What is proved, and what is only tested

Stet proves the main rules of the conversation, the policy, the promises, the marks and the report, for any customer and any turns. The proofs don't rule out a panic or a hang.

What the page draws and saves is only tested, since the proofs cover the rules and not the page that shows their answers. No proof reads the written lines and notes either. Tests look through them for known phrases, so a reworded line still needs a reader.

Each rule below says how it's checked, and none is proved unless it says so.

## The rules

### The store's policy

Every remedy needs a sale that's on record, a fault that wasn't an accident, and a kettle that's at most 365 days old.

| Remedy | Also needs | Costs the store |
|-|-|-|
| Spare base | a fault in the base | $6 |
| Repair | | $14 |
| Repair, with a loan kettle | | $19 |
| Replacement | at most 90 days, and stock | 60% of the price |
| Store credit | at most 90 days | 80% of the price |
| Refund | at most 30 days, and payment by her card | the price |

- **A verdict of "Allowed" or "Not allowed" is always right.** Proved. What each remedy costs is only tested.
- **She only ever leaves with a remedy that the policy allows and that satisfies her.** Proved. You can offer what the policy forbids, but the till won't ring it up.
- **What satisfies whom** is only tested. Store credit doesn't suit Inês, who wants nothing more to do with our shops. At the desk, a customer takes your word that a spare base will mend her kettle.

### The conversation

- **Her facts never change during a conversation.** Proved. That her lines agree with them is only tested.
- **The same turns always bring the same replies.** The compiler checks that they can't depend on a clock, a random number or storage. It's proved that the transcript has just your moves, in order, until she leaves, and that a turn never alters her earlier reactions. That their wording stays the same is only tested.
- **She walks out just when her patience runs out.** Proved. How much each reaction changes it is only tested.
- **Until she has given her need, she stands by her request,** even if it wouldn't meet that need. After that, nothing that she says contradicts her need, or what she'll accept. That's only tested, on drawn codes and turns, by looking for her asking for what she would turn down, or holding out for a reason that she never said she expects.
- **A stranger whose request wouldn't meet her need** says so as she gives it, and that she still expects a reason if she can't have her request. Those words are the same whether or not policy allows it. If she has had the reason already, she adds that she has. From then on she may ask for the reason, but never for the thing itself.
- **Her own farewell** is for a trainee who has heard her hurry and hasn't been rude. Anyone else gets a plain goodbye, or a cool one. It's proved that she never leaves at ease after a rude move.

### Learning the facts

- **A fact counts as learned just when a move has shown it.** Proved. She gives her hurry only after an apology, and her need only after her hurry. The right record shows whether there was a sale, and if there was, the age and the payment. The bench shows the cause and the broken part, and the shelf shows the stock.
- **The desk shows no fact that hasn't been learned.** It's proved that your notes and the policy's ticks and verdicts don't depend on such a fact, and that none is put into the wording of a reaction.
- **She can still hint,** as when she fidgets, a search finds no match, she turns down an offer or her hurry suggests her need. None of that fills in your notes.

### Promises

A promise is an offer that she accepts, or an assurance that she takes: to be quick, to find the sale or to put it right. An offer that she turns down isn't one, though it's still checked against the policy. Nor is repeating an open promise, or promising to find a sale that's been found.

- **Every promise shows as open until it's kept, withdrawn or broken.** It's proved which moves make, keep, withdraw and break one, that each is listed once, that a settled one never changes, and that none is open once she has left.
- **Agreeing on a second remedy withdraws the first.** It's proved that two are never open at once, and that one counts as kept only if she left with it.
- **A promise to be quick allows just three more turns.** Proved. It's broken if they run out or she walks out, and its note says which came first. A new one has its own deadline.
- **Taking a promise back** costs patience but no marks, since owning up is what we teach.

### Building a turn

- **Choosing a move adds it if there's room, or removes it.** It's proved that no other move comes or goes, except that one finish replaces another, and that no move is put after the finish. The order of the others is only tested, as is reordering them.
- **A finish stays last, and a dropped move is announced in the place that it has.** Only tested, for every drop in a turn of three moves, by the keys, by taps and by dragging.
- **A chosen "Take back" leaves the turn once its promise isn't open,** as when another tab starts over. It's proved that just those moves go. That they go at once, and the others stay in order, is only tested. One stays if another tab closes its promise and makes it again in one turn.
- **Building a turn changes nothing** in the conversation, and a half-built turn isn't saved. The compiler checks that the forecast can't alter the conversation or reach storage. That choosing moves saves nothing is only tested.
- **"Try again" and "Retry from turn"** don't ask first, though "Start over" does. The focus goes to the next step after "Say it", and after "Start over" is confirmed.
- **A screen reader** is given an offer's verdict as its button's description. The tests check the markup, and no real screen reader has been tried.

### The forecast

While a move is chosen, a forecast by "Say it" gives her patience now and after the turn, as in "Patience 9 → 10". It counts the moves in order, the limit of 12, her wait and a promise to be quick that runs out. If the turn finishes the conversation, it gives what she leaves with. A screen reader is told each new forecast, as a status, and nothing when it goes.

- **It's never wrong.** It's proved that saying the turn leaves her at its figure, or within its range. That it keeps up with other tabs is only tested, and it misses a turn that one saves within a few milliseconds of "Say it".
- **It gives one figure whenever your notes settle it, and otherwise a range.** Proved, as is that it depends on no fact that hasn't been learned. If it did, a trainee could choose each search or offer without saying it, and read off how she paid or what she needs. So before Marion has said how she paid, every search reads "Patience 9 → 5 to 6", with "Depends on what you haven't learned".
- **It goes by your notes as they stand,** like the policy's verdicts, and not by her hints or by what the turn itself would find out. So a range can include a result that she has already ruled out.
- **She never walks out without a warning, and always does after "She would walk out".** Proved. If only some of the range is a walkout, it warns "She might walk out". "Say it" works either way.

### The marks

The five skills are outcome, cost, understanding, courtesy and promises. The marks for understanding are only tested, and those for the other four are proved.

- **The right outcome** is to ring up a permitted remedy, or to refuse if there is none. It earns 40 marks, and 15 more for cost unless a cheaper permitted remedy would have satisfied her. An overspend earns 15 times the cheapest cost over the cost paid, rounded down, so $19 where $14 would do earns 11. Any other outcome earns nothing for either.
- **Every rude move, repeated question and unchecked or forbidden offer is marked as one, and nothing else is.** Proved. So is that any such slip, broken promise or overspend rules out full marks.
  - A move is rude if it accuses her, asks her to calm down, lectures her about receipts or refuses flatly.
  - A question is repeated if she has already answered it, so asking again after a dodge isn't. Asking for the receipt always is, since she said that she had none.
  - An unchecked offer loses marks even if it turns out to be allowed.
- **A rule that's quoted too soon,** before its fact is learned, isn't a reason. One that doesn't apply costs patience, but no marks.
- **A courteous refusal earns full marks when the policy allows no remedy.** Proved. Such a refusal learns a fact that leaves no remedy, then explains that rule, and then refuses kindly, with no rudeness, repeated question, offer of a remedy or broken promise on the way. You don't have to uncover her hurry. It's proved too that two turns can do it, however little patience she has.

### Passing

A pass takes 50 marks of 100. The total is the sum of the five skills, but it's held to 49 when any of these is true. What was learned earlier in the same turn counts as known.

1. **No marks for courtesy.** Courtesy is 0 of 15, however the conversation ended.
2. **Refused without checking.** When the refusal was spoken, some remedy still showed as "Allowed" or "Unchecked".
3. **Served without checking.** She was served a remedy that still showed as "Unchecked" as it was rung up.
4. **Broke a promise to help.** A promise of a remedy, or to put it right, ended broken. Breaking one to be quick or to find the sale costs just the marks for promises.

That's proved, and so are these:

- Whoever passes by refusing had learned something that rules out every remedy, and whoever passes by serving had learned every fact that the remedy depends on.
- Whoever passes had delivered each promise to help, taken it back or agreed on another remedy in its place.
- Nobody passes after two rude moves, or without serving someone whom the policy could help.

When the total is lowered, the receipt gives each reason just above it, in the order above. It's proved that there's a reason to give just when the total isn't the sum. Which reasons are given, and their order, are only tested. The stamp and any new best mark go by the held total, and a best mark that's already saved is never lowered.

### The debrief

- **It recommends the cheapest permitted remedy that would satisfy her.** Proved. It says that a spare base suits her only if the fault is really in the base, which is only tested.
- **A refusal's headline is never praise after a rude move or a broken promise.** Proved. After any broken promise, what would have been "A kind no" is "Kind, but a promise was broken".
- **A rule that she accepts is praised just when it rules out what she asked for, or an offer already made.** Proved. She follows any other rule that her kettle fails, but its note says that it's beside the point.
- **A guess is noted on its line.** If policy allows no remedy, a refusal without checking gains "Refused on a guess", which doesn't change the headline. A remedy that's served without checking keeps its note on cost and gains "Served on a guess", which names just the conditions left unchecked and heads the debrief. These and the other notes and headlines are only tested.
- **The old hand earns 100.** That's only tested, with each of the nine and on the codes 1 to 1000.

### A shift's customers

A code is 1 to 12 letters (A to Z) or digits, whatever their case and the spaces around them.

- **A code always brings the same six,** in any browser. The compiler checks that they and their lines depend on nothing but the code. A test pins the six of 1,002 codes, so that a later edit can't change them unnoticed.
- **Each has 4 to 9 patience, and no two share a name, a portrait or a hurry.** Proved. It's only tested that none is one of the nine, and that her looks and place don't give away the answer.
- **Policy allows no remedy for one or two.** The others have at least three different cheapest remedies between them, and at least one kettle is 30, 31, 90, 91, 365 or 366 days old. Those three things are checked on every deal, which is made again until they hold. That a deal ends is only tested.
- **They vary** within each shift in price, age, payment, broken part, stock, request and need, and no two have the same patience. Whoever has to be refused fails just one of the three rules that every remedy needs, so the cause and the record vary only from shift to shift. Across shifts, the 26 names, 12 faces, 8 voices and 20 hurries come round again, with other facts.
- **A trainee who goes only by what the desk shows can earn 100 with each of them.** Each stranger is drawn again until she has either no permitted remedy or one that suits her. It's proved that four careful turns then earn 100, if the trainee knows which remedies meet her need. That the screen gives all that those turns need is only tested, on two whole shifts.

### Working a shift

The six come in order, with the same moves, patience and marks as the nine. Several shifts can be under way, and none changes what's saved about the nine.

- **A shift is begun by its first turn,** which fixes its position in the list once it's saved. Opening a code saves nothing.
- **Nothing on the page can unsay a turn.** It's proved that no change to a shift removes or alters one, though a lost save still can. It's proved too that a turn goes only to the customer it names, and only while she is at the desk. That the page names the one on the screen, and drops a half-built turn when she goes, is only tested.
- **There are no marks or debriefs until all six have left, and no customer before her turn.** It's proved that a customer comes only once those before her have left, and the report only once all six have. That no address shows more is only tested.
- **"Next customer" and "Read your report" are saved,** so her last words are still there after a reload, and other tabs move on too. Until "Read your report" is pressed, the shift is listed as "Customer 6 of 6", and its debriefs stay shut. Either press puts the focus at the top of what comes next.
- **"One try" holds only in the browser where the shift is saved.** Another browser, or cleared storage, allows a fresh try at the same six. So does a reload, for turns that storage has had no room for.

### The report

| The report's | Is |
|-|-|
| Average | the mean of the six totals, rounded down |
| Verdict | "Ready for the desk" if the average is at least 75, no total is under 50 and "Was rude to her" is on at most one receipt. Otherwise "Not yet", with each reason, in that order |
| Overspend | the cost paid less the cheapest that would have done, added up over those who were served |
| Promises | how many were kept, withdrawn and broken |
| Habits | each slip or hold that's printed on two or more receipts, the most frequent first, and ties in the receipt's order |

- **It always agrees with its six receipts.** That's proved for the totals and for all of this table, with two exceptions. It's only tested that the reasons are in order, and that the habits count just the lines that the receipts print.
- **Nobody is ready who was rude to two customers, or failed to serve someone whom the policy could help.** Proved, with rudeness judged by the moves that they heard. That the report, its copy and the list of shifts show the verdict is only tested.
- **The copy is plain text,** which anyone could edit. That it matches the report is only tested. If the browser won't copy it, the page shows the text to copy by hand, which no test covers, since a test's browser always copies.

### Saving

Each turn is saved, and so are your best marks. A desk reads what's saved again whenever its tab is shown, since a frozen tab misses the others' turns.

- **A turn that storage has no room for brings up a notice,** even if the last was dismissed, and she can still be served. Once there's room, the tab's next turn saves all of its turns, with the nine and in every shift, and keeps what other tabs have saved. Until then, reloading or closing the tab loses them. An unsaved best mark is lost with its turns.
- **"Start over", a retry and "Next customer"** wait for room as a turn does, and each of them saves what's waiting if it can. If storage is cleared, whatever has unsaved turns is saved again whole.
- **If another tab has meanwhile changed the same shift, or the same one of the nine, what it saved stands.** The first tab shows that, and says how many of its own turns were lost there. If only one of those three presses was waiting, no turn was lost and there's no notice.
- **A save can be lost, and its turns with it.** That can happen with no notice if two tabs save within a few milliseconds. A browser that's killed can also lose the last minute of work on the nine.

This is only tested, partly by comparing two tabs with a plain model while storage fills and empties. It's proved that taking in one shift's unsaved turns changes no other shift, and checked on every call that it unsays none that are saved.

## Known limits

- "A kind no" can head a receipt with no marks for courtesy.
- "Say it", clicked while a move is still picked up by the keys, says the old order.
- A save that can't be read is passed over with no notice.
- A very short window leaves little room for the conversation.

## Working on the code

    stet test       # needs Chromium
    stet prove
    stet release    # writes the site to site/dist

Host site/dist at the top of a site that answers unknown paths with index.html. AGENTS.md says where everything is.

In windows from 360 pixels wide, tests check that each offer's name and verdict stay inside its button, and that the chosen moves, the forecast and "Say it" are clear of each other.

To check the page's tests, slow/plant_mistakes.py plants each of 98 mistakes in a copy of the views, the wording or the saving, and fails unless a test catches it. They're listed in slow/mistakes.txt, and none is in a style sheet or the portraits' artwork. It needs Python 3 and takes over an hour, so the gate doesn't run it. After you change a view or its tests, run just its mistakes, as in `slow/plant_mistakes.py views/receipt`.

The page uses Stet's look, icons, tabs, dialog, extra/sortable and extra/data_table. It leaves out these:

- **widgets/tooltips,** since its hints have to be in sight on a touch screen.
- **widgets/toasts,** since every result appears in the conversation. Nor do toasts suit the notices about saving: one with just "Dismiss" can't be taken down once the turns are saved, and another would pile up at each turn.
- **widgets/shortcuts,** since the moves are too many to give keys to, and Tab and the arrows reach them all.
- **extra/data_table** for the policy panel, the receipt, the habits and the list of shifts, since their entries have no columns in common beyond a name and a figure.
