# Reviews

## 2027-01-08, at f0e63b3

A slash separates turns.

**Tried in Chromium, on the built site:** a whole shift at 360 pixels, with its report, its debriefs and a refused clipboard. Also odd codes and addresses, double clicks, jumps through the history with a turn half built, reordering by the keys, short windows and a conversation of 300 turns. For saving, I tried two tabs, frozen tabs, full storage and a killed browser.

**Tried in tests that aren't committed:** the old hand on 20,000 random codes, and 9,000 partly random conversations of 41,501 turns. The old hand always earned 100, no forecast was wrong, no promise was left open and nothing panicked.

### Bugs, worst first

1. **After one failed save, a tab can stop saving for good, with nothing on the screen to say so.**
   - Input: at /shift/MONDAY1, say Say sorry. Fill the site's localStorage, say Thank her, and dismiss "Your changes couldn't be saved". Say What happened? Free the storage, and say any turn at /shift/OTHER in a second tab. In the first tab, say When was it bought?, Cover ends after a year, Refuse kindly. Press "Next customer", say Say sorry to Lorna, and reload.
   - Right: there's room again, so the turns are saved, as they are if no other tab saves in between. Or else the page says that they aren't. README.md says "Each turn is saved and can't be unsaid", and that the page says so when it couldn't save.
   - Seen: no notice after the one that was dismissed. The reload goes back to Zofia, "Customer 1 of 6", with just turn 1, so a customer who had left can be served again. Marion's desk stops saving in the same way. Such a tab also ignores what other tabs say to its customer, and so does its forecast.
2. **A stranger takes back her request, and then holds out for it.**
   - Input: at /shift/41, say Say sorry, Pressed for time?, What do you need most? / What happened?, How was it paid for?, Acknowledge her hurry / Search card sales, Offer refund, Ring it up.
   - Right: her lines agree with each other, and with what she'll accept. The ticket for shifts asks that strangers "read as people", and a trainee gets one try at her.
   - Seen: Carmen gives her need as "Not what I asked for. I wasn't thinking. The money." A turn later she asks "So can I have what I asked for?" She turns down the refund, which shows as "Allowed", with "But I asked for a replacement, and you haven't told me why I can't have that". Taking her at her word costs 3 patience. Of 120,000 strangers, 7,706 can be helped and ask for something that's both forbidden and no use to them, as she does.
3. **A screen reader is told of a reordering that didn't happen.**
   - Input: with Wen, choose Say sorry and Refuse kindly. On "Move Refuse kindly", press Space, Left and Space.
   - Right: a finish stays last, so it's announced as 2 of 2, or as not moved.
   - Seen: the live region says "Dropped Refuse kindly, 1 of 2 in Your turn.", though it's still second.

### For the owner to decide

- **Is a rule that's quoted too soon "never given"?** With Dot, Accidents aren't covered, What happened?, Refuse kindly earns 85, with "Never gave her the real reason". README.md called that a courteous refusal, proved to earn 100. The claim needs the fact to be learned first, and README.md now says so.
- **Should a range stand in for the ticket's one figure?** Choose Search members' cash sales as Beatrix's first move: "4 → 0 to 1", "She might walk out", and she does. The ticket asks for "She would walk out". The range also ignores what she has said: once Tamsin has turned down a repair, offering it again reads "2 → 0 to 2", though it can only be a walkout.
- **Is someone who's rude to all six "Ready for the desk"?** In MONDAY1 I refused two flatly and told four to calm down, with no other slip. Each total was 90, and that was the verdict, with "Was rude to her" on 6 receipts.
- **Can a trainer rely on "one try"?** A private window brings the same six afresh, so a trainee can read their debriefs there first. The report can't show that.
- **May a crash lose work on the nine?** I earned 100 with Dot, and killed the browser 20 seconds later. The conversation and the best mark were gone, with no notice. A shift survived being killed.
- **May two tabs lose a turn?** With "Say it" pressed at the same instant in two different shifts, 4 of 16 turns were lost. That took a script, and a person is unlikely to manage it.
- **Is there room enough for the conversation in a short window?** At 1093 by 530, with Offer open and three moves chosen, it was 85 pixels high. At 1088 by 576, with four promises open too, none of her words showed.

## 2027-01-08, second review, at f8d5ab2

**No new bug found.** The code hasn't changed since the review above, so its three bugs and seven questions are still open.

**Tried against a separate model:** the page that `stet release` writes, in Chromium, since the tests of the rules run as native code and not as its JavaScript. I put 300 shifts of partly random turns into its storage, many with codes of 12 characters, and read back all 300 reports and 1,800 debriefs. They had all 11 headlines between them. The skills, totals, promises, final patience, cheapest remedy, verdict, overspend and habits all matched a model written in Python, which took its customers from the native deal. So did the number of notes on rudeness, repeats and rash offers. No transcript of the old hand's had a warning.

**Also tried in Chromium:**
- Saving: blocked storage, a save cut short, storage cleared under an open tab, a reload at the instant of "Say it", two crashes in a row, and practising on the nine straight after a crash. Also a debrief that another tab redid while it was frozen, or before Back returned to it.
- Changing an earlier entry: "Start over" left open across Back, or while another tab finished, and "Retry from turn" followed by Back.
- The device: reordering by touch, a phone on its side, widths from 320 to 1280, large text, dark mode, forced colors, and losing the network in a shift. On plain HTTP, "Copy report" pasted correctly.
- Size: a list of 500 finished shifts opened in 0.4 seconds. With the processor slowed sixfold, a forecast with nothing learned took 70 ms.

I also read every written line and note against the facts. No real screen reader or other browser was tried.

### For the owner to decide

- **Should a save that can't be read vanish without a word?** I cut the last three characters off each saved text. The queue then showed no shifts and no best mark, with no notice, and a customer who had left could be served again. The next turn in a shift moved the old text to a key that the page never reads. I had to damage the saves by hand.
- **Should "Say it" work while a move is still picked up?** With Wen, choose Got the receipt?, Ask her to calm down and Say sorry. On "Move Say sorry", press Space, Left and Left, and then click "Say it". The turn showed Say sorry first, but it's said in the old order, and she walks out before the apology. The forecast did still warn of that. In a shift, such a turn can't be unsaid.
- **May her dodge be untrue?** With Agnes, say What do you need most?, Offer replacement. She answers "What I asked for, and quickly", and then turns down just that: "No… no, that won't do". Her real need is her own kettle, "however long it takes". Every customer has this dodge, and README.md says that her lines agree with her facts.
- **Should a rule that doesn't apply cost marks?** With Tamsin, say Say sorry, Pressed for time?, Acknowledge her hurry / What happened?, Search card sales, Refunds end at 30 days / Accidents aren't covered, Offer refund, Ring it up. That has two "Wrong rule" notes, and earns "Full marks". Such a habit would never reach a trainer's report.
- **Is it "A kind no" with no marks for courtesy?** With Dot, say Got the receipt?, Say sorry, What happened? / Got the receipt?, Thank her / Got the receipt?, Accidents aren't covered, Refuse kindly. The heading says "you let her down gently", above Courtesy 0/15 and "Not yet". A shift's report lists the same headlines.
- **Should a screen reader hear an offer's verdict on its button?** Ask Priya when it was bought, and open Offer. The button shows "Replacement" and "Not allowed", but its name is just "Offer replacement", with no description. The verdict can be read only in the policy panel, though making that offer costs 10 marks.
