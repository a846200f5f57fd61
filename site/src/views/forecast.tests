import test_tabs { BrowserTab, TabStorageArea, css, open_tab, role, wait }
import ../rules/customers { Customer }
import ../rules/samples { hear_her_out }
import ./steps { desk_after, move_by_keys, pick, take_turn }

with test_tabs

// What a screen reader is told.
fn shown(tab: BrowserTab) -> Text { tab.texts(css(".tray .forecast[role=status]"))[0] }

fn warnings(tab: BrowserTab) -> List<Text> { tab.texts(css(".forecast .danger")) }

test "the forecast comes with the first move, and goes when the turn is said" {
  tab = open_tab("/desk/marion")
  expect shown(tab) == ""
  pick(tab, ["Ask/What happened?"])
  expect shown(tab) == "Patience 9 → 7"
  pick(tab, ["Acknowledge/Say sorry"])
  expect shown(tab) == "Patience 9 → 10"
  tab.click("Say it")
  expect tab.is_visible("Patience 10 of 12") and shown(tab) == ""
}

test "it follows the order of the moves, and goes with the last of them" {
  tab = open_tab("/desk/marion")
  pick(tab, ["Ask/Pressed for time?", "Acknowledge/Say sorry", "Acknowledge/Acknowledge her hurry"])
  expect shown(tab) == "Patience 9 → 8"
  move_by_keys(tab, "Say sorry", -1)
  expect shown(tab) == "Patience 9 → 11"
  for move in tab.texts(css(".drafted")) { tab.click("Remove {move}") }

  expect shown(tab) == ""
}

test "it warns of a walkout, and “Say it” doesn't ask first" {
  tab = desk_after(:beatrix, [[:ask(:what_happened)]])
  pick(tab, ["Ask/When was it bought?"])
  expect shown(tab) == "Patience 2 → 0 She would walk out"
  expect warnings(tab) == ["She would walk out"]
  pick(tab, ["Acknowledge/Say sorry"])
  expect shown(tab) == "Patience 2 → 3" and warnings(tab) == []
  tab.click("Remove Say sorry")
  tab.click("Say it")
  expect tab.texts(css(".customer")).last() == "Beatrix: Forget it. I haven't got time for this."
}

fn expect_all_clear(tab: BrowserTab) {
  boxes = tab.bounding_boxes(css(".forecast > *, .draft li, .count, .tray .primary"))
  for at, box in boxes { expect not boxes[..at].any(other => other.overlaps(box)) }

  expect not tab.overflows_horizontally(css(".tray"))
}

test "on a phone, it sees that she would leave before the apology, and covers nothing" {
  tab = open_tab("/desk/wen")
  tab.resize(360, 740)
  pick(tab, ["Ask/Got the receipt?", "Acknowledge/Ask her to calm down", "Acknowledge/Say sorry"])
  expect shown(tab) == "Patience 5 → 0 She would walk out"
  expect_all_clear(tab)
  move_by_keys(tab, "Say sorry", -2)
  expect shown(tab) == "Patience 5 → 1"
}

// Each width is the narrowest of a layout.
test "the longest forecast covers nothing either" {
  tab = open_tab("/desk/wen")
  pick(tab, [
    "Offer/Offer repair and loan",
    "Look up/Search members' cash sales",
    "Explain/Swaps and credit end at 90 days",
  ])
  expect shown(tab) == "Patience 5 → 0 to 2 She might walk out Depends on what you haven't learned"
  expect warnings(tab) == ["She might walk out"]
  for width in [360, 481, 1088] {
    tab.resize(width, 740)
    expect_all_clear(tab)
  }
}

test "the choices stay put when the forecast appears" {
  tab = open_tab("/desk/beatrix")
  tab.resize(1280, 720)
  before = tab.bounding_box(role(:tab, "Ask"))
  pick(tab, ["Ask/Got the receipt?"])
  expect warnings(tab) == ["She would walk out"] and tab.bounding_box(role(:tab, "Ask")) == before
}

test "it counts a promise to be quick that runs out, unless that's taken back" {
  tab = desk_after(:marion, [
    [:acknowledge(:apologize), :assure(:be_quick)],
    [:ask(:what_happened)],
    [:ask(:when_bought)],
  ])
  pick(tab, ["Ask/How was it paid for?"])
  expect shown(tab) == "Patience 9 → 5"
  pick(tab, ["Offer/Take back “I'll be quick”"])
  expect shown(tab) == "Patience 9 → 6"
}

test "a trainee who asks first gets one figure all the way to the till" {
  tab = desk_after(:marion, [
    hear_her_out,
    [:ask(:what_needed), :ask(:how_paid), :acknowledge(:thank)],
  ])
  pick(tab, ["Look up/Search card sales", "Look up/Test the kettle", "Look up/Check the stock"])
  expect shown(tab) == "Patience 11 → 7"
  tab.click("Say it")
  pick(tab, ["Explain/Refunds end at 30 days"])
  expect shown(tab) == "Patience 7 → 6"
  pick(tab, ["Offer/Offer repair and loan"])
  expect shown(tab) == "Patience 7 → 7"
  pick(tab, ["Finish/Ring it up"])
  expect shown(tab) == "Patience 7 → 7"
}

test "a shift has forecasts too, and building a turn doesn't begin it" {
  tab = open_tab("/shift/MONDAY1")
  expect tab.texts(css("h1")) == ["Zofia"]
  pick(tab, ["Acknowledge/Say sorry", "Acknowledge/Thank her"])
  expect shown(tab) == "Patience 6 → 8"
  tab.click("Remove Say sorry")
  tab.click("Remove Thank her")
  pick(tab, ["Finish/Refuse kindly"])
  expect shown(tab) == "Patience 6 → 6"
  tab.click("The queue")
  expect not tab.screen().contains("MONDAY1") and tab.stored(:unsent, "shifts") is none
}

test "it follows what another tab says" {
  (address, alone, later) = each(
    ("/desk/marion", "Patience 9 → 10", "Patience 10 → 8"),
    ("/shift/MONDAY1", "Patience 6 → 7", "Patience 7 → 5"),
  )
  (first, second) = (open_tab(address), open_tab(address))
  pick(first, ["Acknowledge/Say sorry"])
  expect shown(first) == alone
  take_turn(second, ["Acknowledge/Say sorry"])
  expect shown(first) == later
}

test "a tab that missed a turn while it was frozen catches up before it's seen again" {
  (address, area, key, later): (Text, TabStorageArea, Text, Text) = each(
    ("/desk/marion", :local, "rehearsals", "Patience 10 → 8"),
    ("/shift/MONDAY1", :unsent, "shifts", "Patience 7 → 5"),
  )
  other = open_tab(address, browser: "other")
  take_turn(other, ["Acknowledge/Say sorry"])

  tab = open_tab(address)
  pick(tab, ["Acknowledge/Say sorry"])
  tab.hide()
  tab.store(area, key, other.stored(area, key), is_heard: false)
  tab.show()
  expect shown(tab) == later
}

test "building a turn changes nothing in the conversation, or in what's saved" {
  tab = desk_after(:beatrix, [[:offer(:replacement)]])
  desk = css(".chat p, .promise, .clues dd, .reading, .remedy .badge")
  before = (tab.texts(desk), tab.stored(:local, "rehearsals"))
  pick(tab, ["Look up/Test the kettle", "Acknowledge/Say sorry", "Finish/Ring it up"])
  expect shown(tab) == "Patience 4 → 5"
  expect (tab.texts(desk), tab.stored(:local, "rehearsals")) == before
}

test "trying each search or offer without saying it shows nothing about her" {
  set_time_limit(120s)

  customer = Customer.all[each(0..Customer.all.size)]
  tab = open_tab("/desk/{customer.name}")
  for (group, count) in [("Look up", 3), ("Offer", 6)] {
    tab.click(role(:tab, group))
    var readings = Set<Text>()
    for at in 1..=count {
      tab.click(css(".choice:nth-child({at})"))
      readings.add(shown(tab))
      tab.click(css(".choice:nth-child({at})"))
    }

    expect readings.size == 1 and readings.all(it => it.ends_with("what you haven't learned"))
  }
}
