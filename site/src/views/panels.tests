import test_tabs { css, open_tab }
import ./steps { take_turn }

with test_tabs

test "the notes fill in with just what has been found out" {
  tab = open_tab("/desk/priya")
  expect tab.texts(css(".clues dd")) == ["Replacement", "?", "?", "?", "?", "?", "?", "?", "?"]
  take_turn(tab, ["Acknowledge/Say sorry", "Ask/Pressed for time?", "Look up/Test the kettle"])
  expect tab.texts(css(".known"))
    == ["Failed by itself", "The base", "Baby's bottle is due at noon"]
  take_turn(tab, [
    "Look up/Search members' cash sales",
    "Look up/Check the stock",
    "Ask/What do you need most?",
  ])
  expect tab.texts(css(".known")) == [
    "Failed by itself",
    "200 days",
    "Cash, as a member",
    "On record",
    "The base",
    "On the shelf",
    "Baby's bottle is due at noon",
    "A kettle that boils today",
  ]
}

test "the policy rules on each remedy as the facts come in" {
  tab = open_tab("/desk/marion")
  expect tab.texts(css(".remedy small")) == [6, 14, 19, 36, 48, 60].map(cost => "costs us ${cost}")
  expect tab.count(css(".remedy .badge", text: "Unchecked")) == 6
  take_turn(tab, ["Look up/Search card sales", "Look up/Test the kettle"])
  expect tab.texts(css(".remedy .badge"))
    == ["Not allowed", "Allowed", "Allowed", "Unchecked", "Allowed", "Not allowed"]
  expect tab.texts(css(".conditions .danger"))
    == ["Fault is in the base (no)", "Within 30 days (no)"]
}

test "a forbidden offer is flagged, listed as a promise and can be taken back" {
  tab = open_tab("/desk/marion")
  take_turn(tab, ["Offer/Promise to be quick", "Ask/When was it bought?", "Offer/Offer refund"])
  expect tab.texts(css(".ruling")) == ["Policy: Not allowed"]
  expect tab.texts(css(".promise b")) == ["I'll be quick", "Refund"]
  expect tab.is_visible("Finish by turn 4, or take it back under Offer.")
  take_turn(tab, ["Offer/Take back “Refund”"])
  expect tab.texts(css(".promise .badge")) == ["Open", "Withdrawn"]
  expect not tab.is_visible("Take back “Refund”")
}

test "each offer's button says what the policy makes of it" {
  tab = open_tab("/desk/wen")
  take_turn(tab, [
    "Acknowledge/Say sorry",
    "Ask/What happened?",
    "Look up/Search members' cash sales",
  ])
  tab.click("Offer")
  expect tab.texts(css(".choice .badge"))
    == ["Unchecked", "Allowed", "Allowed", "Unchecked", "Allowed", "Not allowed"]
}
