import test_tabs { css, open_tab }
import ./steps { debrief_of, serve_marion, take_turn }

with test_tabs

test "the debrief shows the cheaper remedy that would have done" {
  tab = open_tab("/desk/marion")
  serve_marion(tab, "Offer/Offer store credit")
  expect tab.is_focused("Read your debrief")
  tab.click("Read your debrief")
  expect tab.is_visible(
    "You gave her store credit, which cost the store $48. That's $29 more than it had to."
  )
  expect tab.texts(css(".answer")) == [
    "The cheapest permitted remedy that would satisfy her was a repair with a loan kettle, at $19.",
  ]
  expect tab.texts(css(".receipt b")) == ["40/40", "5/15", "15/15", "15/15", "15/15", "90/100"]
  expect tab.texts(css("td")).chunks(4).map(row => row.join(" | ")) == [
    "Spare base | $6 | No, the fault isn't in the base | No, it wouldn't mend it",
    "Repair | $14 | Yes | No",
    "Repair and loan ★ | $19 | Yes | Yes",
    "Replacement | $36 | Yes | Yes",
    "Store credit | $48 | Yes | Yes",
    "Refund | $60 | No, the kettle is 47 days old and the limit is 30 | Yes",
  ]
  expect tab.texts(css("td .success")) == ["Yes"; 8]
  expect tab.texts(css(".secrets dd"))
    == ["Refund", "Dad leaves hospital at two", "A kettle that boils today"]
  expect tab.count(css(".stamp.warning")) == 1 and tab.count(css(".portrait.warm")) == 1
  tab.click("Next customer")
  expect tab.texts(css("h1")) == ["Priya"]
}

test "the debrief shows repeated questions, and what became of every promise" {
  tab = open_tab("/desk/marion")
  take_turn(tab, ["Offer/Promise to be quick", "Ask/Got the receipt?", "Ask/What happened?"])
  take_turn(tab, ["Offer/Promise to put it right", "Ask/What happened?", "Offer/Offer refund"])
  take_turn(tab, ["Offer/Take back “I'll put it right”", "Finish/Ring it up"])
  tab.click("Read your debrief")
  expect tab.texts(css(".promise b")) == ["I'll be quick", "I'll put it right", "Refund"]
  expect tab.texts(css(".promise small")) == ["turn 1", "turn 2", "turn 2"]
  expect tab.texts(css(".promise .badge")) == ["Kept", "Withdrawn", "Broken"]
  expect tab.texts(css(".note.danger")) == [
    "Repeated question She told you as she arrived.",
    "Repeated question She answered this in turn 1.",
    "Offer against policy It isn't allowed, because the kettle is 47 days old and the limit is 30.",
    "Promise broken It couldn't be kept: policy forbids it.",
    "The till said no You promised a refund, and she left with nothing.",
  ]
  expect tab.texts(css(".slip")) == [
    "Never learned why she was hurrying",
    "Never said sorry",
    "Made her repeat herself ×2",
    "Offered what policy hadn't cleared",
    "Broke a promise",
  ]
  expect tab.texts(css(".total b")) == ["0/100"] and tab.count(css(".stamp.danger")) == 1
  expect tab.count(css(".portrait.fuming")) == 1
}

test "a courteous refusal earns full marks when the policy allows no remedy" {
  tab = open_tab("/desk/dot")
  take_turn(tab, ["Ask/What happened?", "Explain/Accidents aren't covered", "Finish/Refuse kindly"])
  tab.click("Read your debrief")
  expect tab.texts(css(".total b")) == ["100/100"] and tab.count(css(".stamp.success")) == 1
  expect tab.texts(css(".answer"))
    == ["Policy allowed no remedy, because the damage was an accident."]
  expect tab.count(css(".best")) == 0 and tab.is_visible("No promises.")
}

test "the debrief gives nothing away before the conversation is over" {
  tab = open_tab("/debrief/marion")
  expect tab.count(css(".answer")) == 0
  tab.click("Finish serving Marion first")
  expect tab.address() == "/desk/marion"
}

test "retrying from a turn keeps the earlier ones, and the best marks" {
  tab = open_tab("/desk/marion")
  serve_marion(tab, "Offer/Offer store credit")
  tab.click("Read your debrief")
  tab.click("Retry from turn 3")
  expect tab.count(css(".divider")) == 2 and tab.is_visible("No promises.")
  take_turn(tab, ["Offer/Offer repair and loan", "Finish/Ring it up"])
  tab.click("Read your debrief")
  expect tab.texts(css(".total b")) == ["100/100"]

  tab.click("Try again")
  expect tab.count(css(".divider")) == 0
  take_turn(tab, ["Finish/Refuse flatly"])
  tab.click("The queue")
  expect tab.texts(css(".badge")) == ["Best: 100/100"]
  expect tab.count(css(".badge.success")) == 1
}

test "the model answer can be read, and leaves the trainee's own marks alone" {
  tab = open_tab("/desk/wen")
  take_turn(tab, ["Finish/Refuse flatly"])
  tab.click("Read your debrief")
  tab.click("What an old hand would say")
  expect tab.texts(css(".screen"))
    == ["Sale found: $50, cash, 9 days ago", "Approved: Store credit"]
  expect tab.texts(css(".total b")) == ["15/100"] and not tab.is_visible("Retry from turn 1")
  tab.click("What you said")
  expect tab.texts(css(".note b")) == ["Rude", "Wrongly refused"]
  expect tab.is_visible("Retry from turn 1")
}

test "the chart has a bar for her arrival, and one for each line" {
  tab = open_tab("/desk/marion")
  take_turn(tab, [
    "Ask/What did you do to it?",
    "Explain/Receipts should be kept",
    "Finish/Refuse flatly",
  ])
  tab.click("Read your debrief")
  expect tab.count(css(".bar")) == 4
  for at, percent in [75, 50, 25, 25] {
    expect tab.attribute(css(".bar:nth-child({at + 1})"), "style") == "height: {percent}%;"
  }

  expect tab.is_visible("Arrived with 9") and tab.is_visible("Left with 3")
}

test "a promise to be quick that she walked out on isn't blamed on its deadline" {
  tab = open_tab("/desk/beatrix")
  take_turn(tab, ["Offer/Promise to be quick", "Ask/Got the receipt?"])
  take_turn(tab, ["Ask/What happened?"])
  tab.click("Read your debrief")
  expect tab.texts(css("h1")) == ["She walked out"]
  expect tab.texts(css(".promise .badge")) == ["Broken"]
  expect tab.texts(css(".note")).first()
    == "Promise broken She walked out before you could keep it."
}

test "a promise to be quick that ran out gives its deadline" {
  tab = open_tab("/desk/marion")
  take_turn(tab, ["Acknowledge/Say sorry", "Offer/Promise to be quick"])
  take_turn(tab, ["Ask/What happened?"])
  take_turn(tab, ["Ask/When was it bought?"])
  take_turn(tab, ["Ask/How was it paid for?"])
  take_turn(tab, ["Finish/Refuse kindly"])
  tab.click("Read your debrief")
  expect tab.texts(css(".promise .badge")) == ["Broken"]
  expect tab.texts(css(".note")).first()
    == "Promise broken You had until turn 4 to finish, and you didn't."
}

test "the debrief tells her own story, and leads to whoever is behind her" {
  tab = debrief_of(:wen, [[:refuse(:kindly)]])
  expect tab.texts(css(".secrets dd"))
    == ["Refund", "Due back on the burns ward", "Any model but this one"]
  tab.click("Next customer")
  expect tab.address() == "/desk/beatrix"
  take_turn(tab, ["Finish/Refuse kindly"])
  tab.click("Read your debrief")
  expect not tab.is_visible("Next customer")
}

test "the chart leaves a gap before each turn" {
  tab = debrief_of(:marion, [[:ask(:how_paid), :ask(:when_bought)], [:refuse(:kindly)]])
  expect List.filled_by(5, at => tab.count(css(".starts-turn:nth-child({at + 1})")))
    == [0, 1, 0, 0, 1]
}

test "a trainee who fails for rudeness isn't praised for a kind no" {
  tab = debrief_of(:dot, [
    [:snap(:accuse), :snap(:calm_down), :acknowledge(:apologize)],
    [:ask(:what_happened), :explain(:defective), :refuse(:kindly)],
  ])
  expect tab.texts(css(".stamp")) == ["Not yet"]
  expect tab.texts(css("h1, .outcome"))
    == ["Kind, but too late", "You told her why, but you had already offended her."]
}

test "a refusal that was right by luck is noted on its line, under the same headline" {
  kind = debrief_of(:dot, [[:refuse(:kindly)]])
  expect kind.texts(css("h1")) == ["Kind, but unexplained"]
  expect kind.texts(css(".note b")) == ["Kind, but unexplained", "Refused on a guess"]

  flat = debrief_of(:dot, [[:assure(:put_right), :refuse(:flatly)]])
  expect flat.texts(css("h1")) == ["Right, but rude"]
  expect flat.texts(css(".line:last-of-type .note b")) == ["Right, but rude", "Refused on a guess"]
}

test "a refusal that was wrong isn't called a guess" {
  expect debrief_of(:marion, [[:refuse(:kindly)]]).texts(css(".note b")) == ["Wrongly refused"]
}
