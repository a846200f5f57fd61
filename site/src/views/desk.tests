import test_tabs { css, open_tab, wait }
import ../rules/moves { Turn }
import ./steps { desk_after, move_by_keys, pick, take_turn }

with test_tabs

test "she replies to each move, and her face and patience follow" {
  tab = open_tab("/")
  tab.click("Marion")
  expect tab.count(css(".pip.lit")) == 9 and tab.count(css(".portrait.guarded")) == 1
  take_turn(tab, ["Acknowledge/Say sorry", "Ask/When was it bought?"])
  expect tab.texts(css(".line p")) == [
    "You: I'm sorry. A broken kettle is a real nuisance.",
    "Marion: It is. Thank you for saying so.",
    "You: When was it bought?",
    "Marion: On my birthday, so that's 47 days ago.",
    "Marion checks the clock above your head.",
  ]
  expect tab.texts(css(".change")) == ["+2 patience", "−1 patience"]
  expect tab.texts(css(".reading")) == ["Patience 10 of 12"]
  expect tab.count(css(".pip.lit")) == 10 and tab.count(css(".portrait.warm")) == 1
}

test "a turn holds one to three moves" {
  tab = open_tab("/desk/marion")
  expect tab.is_disabled("Say it")
  pick(tab, ["Finish/Ring it up", "Ask/What happened?", "Ask/Got the receipt?"])
  expect tab.is_disabled("Pressed for time?") and tab.is_visible("3 of 3")
  tab.click("Remove Got the receipt?")
  tab.click("Pressed for time?")
  expect tab.texts(css(".drafted")) == ["What happened?", "Pressed for time?", "Ring it up"]
}

test "a double click says a turn once" {
  tab = open_tab("/desk/marion")
  pick(tab, ["Ask/What happened?"])
  tab.double_click("Say it")
  expect tab.texts(css(".divider")) == ["Turn 1"]
}

test "nothing more can be said once she has walked out" {
  tab = open_tab("/desk/beatrix")
  take_turn(tab, ["Acknowledge/Ask her to calm down"])
  expect tab.texts(css(".customer")).last() == "Beatrix: Forget it. I haven't got time for this."
  expect not tab.is_visible("Say it")
}

test "starting over asks first, and then clears the half-built turn too" {
  tab = open_tab("/desk/marion")
  expect tab.is_disabled("Start over")
  take_turn(tab, ["Ask/Got the receipt?", "Offer/Offer refund"])
  pick(tab, ["Offer/Take back “Refund”"])
  tab.click("Start over")
  tab.click("Cancel")
  expect tab.is_visible("Patience 7 of 12") and tab.is_visible("1 of 3")
  tab.click("Start over")
  tab.click("Yes, start over")
  expect tab.is_visible("Patience 9 of 12") and tab.is_visible("0 of 3")
  expect tab.count(css(".line, .promise")) == 0
}

test "moves can be put in another order, but the finish stays last" {
  tab = open_tab("/desk/marion")
  pick(tab, ["Ask/Pressed for time?", "Acknowledge/Say sorry", "Finish/Refuse kindly"])
  move_by_keys(tab, "Say sorry", -1)
  move_by_keys(tab, "Refuse kindly", -1)
  expect tab.texts(css(".drafted")) == ["Say sorry", "Pressed for time?", "Refuse kindly"]
  tab.click("Say it")
  expect tab.texts(css(".known")) == ["Dad leaves hospital at two"]
}

test "in a short window, a long turn is shown from its first line" {
  tab = open_tab("/desk/marion")
  tab.resize(1280, 600)
  take_turn(tab, ["Acknowledge/Say sorry", "Ask/What happened?", "Ask/How was it paid for?"])
  take_turn(tab, ["Ask/Pressed for time?", "Look up/Search card sales", "Look up/Test the kettle"])
  wait(1s)
  gap = tab.bounding_box(css("#turn-2")).y - tab.bounding_box(css(".chat")).y
  expect 0.0 <= gap <= 20.0
}

test "the desk shows the customer whose turn it is" {
  tab = open_tab("/desk/wen")
  expect tab.texts(css(".nameplate h1, .nameplate p")) == ["Wen", "Minima kettle, $50"]
  expect tab.count(css(".portrait.wen")) == 1
  expect tab.texts(css(".bubble"))
    == ["Wen: Take this away from me and give me a refund. I don't have a receipt."]
}

fn meter_after(turn: Turn, color: Str) -> Text {
  desk_after(:marion, [turn]).texts(css(".meter.{color} b, .reading")).join(", ")
}

test "the meter names and colors each mood, on both sides of each boundary" {
  expect meter_after([:acknowledge(:apologize)], "warm") == "At ease, Patience 10 of 12"
  expect meter_after([:assure(:be_quick)], "guarded") == "Guarded, Patience 9 of 12"
  expect meter_after([:ask(:how_paid)], "guarded") == "Guarded, Patience 7 of 12"
  expect meter_after([:check(:shelf)], "impatient") == "Impatient, Patience 6 of 12"
  expect meter_after([:snap(:accuse)], "impatient") == "Impatient, Patience 4 of 12"
  expect meter_after([:snap(:accuse), :check(:shelf)], "fuming") == "Fuming, Patience 3 of 12"
}

test "each offer in the chat keeps the verdict that it had when it was made" {
  tab = desk_after(:marion, [
    [:acknowledge(:apologize), :offer(:credit)],
    [:ask(:what_happened), :search(:cards)],
    [:offer(:credit), :offer(:refund)],
  ])
  expect tab.texts(css(".ruling .badge")) == ["Unchecked", "Allowed", "Not allowed"]
}

test "after “Start over” is confirmed, the focus is where “Say it” puts it" {
  tab = open_tab("/desk/marion")
  take_turn(tab, ["Offer/Offer refund"])
  expect tab.is_focused(css("#next-step"))
  tab.click("Start over")
  tab.click("Yes, start over")
  expect tab.is_focused(css("#next-step"))
}

// These are the buttons that are disabled or removed by being pressed. One that leads to another
// screen isn't among them, since Tab then starts from the top, as on any new page.
test "no button at the desk takes the focus away with it" {
  set_time_limit(120s)

  (last, presses): (Turn, List<Text>) = each(
    ([:ask(:how_paid)], ["What happened?", "Say it"]),
    ([:ask(:how_paid)], ["What happened?", "Remove What happened?"]),
    ([:ask(:how_paid)], ["How it works", "Got it"]),
    ([:ask(:how_paid)], ["Start over", "Cancel"]),
    ([:ask(:how_paid)], ["Start over", "Yes, start over"]),
    ([:refuse(:kindly)], ["Start over", "Cancel"]),
    ([:refuse(:kindly)], ["Start over", "Yes, start over"]),
  )
  tab = desk_after(:marion, [[:acknowledge(:apologize)], last])
  for name in presses {
    tab.press_in(name, "enter")
    wait(1s)
    expect tab.count(css("body :focus:not(:disabled)")) == 1
  }
}
