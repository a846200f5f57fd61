import test_tabs { BrowserTab, css, open_tab }
import ../guarantees/careful { careful_turns }
import ../rules/strangers { deal }
import ./steps { shift_after, start_shift, take_turn }

with test_tabs

fn listed(tab: BrowserTab) -> List<Text> { tab.texts(css(".begun li > *")) }

test "a code opens its shift, whatever its case and the spaces around it" {
  tab = open_tab("/")
  start_shift(tab, " monday1 ")
  expect tab.address() == "/shift/MONDAY1" and tab.texts(css(".banner b")) == ["MONDAY1"]
  take_turn(tab, ["Acknowledge/Say sorry"])
  tab.click("The queue")
  tab.type("Shift code", "MONDAY1")
  tab.press("enter")
  expect tab.texts(css("h1, .divider")) == ["Zofia", "Turn 1"]
}

test "any other code is refused with a message, and starts nothing" {
  tab = open_tab("/")
  expect not tab.is_visible(code_rule)
  start_shift(tab, each("", "MON DAY", "CAFÉ", "ABCDEFGHIJKLM"))
  expect tab.texts(css("form [role=alert]"))
    == ["A code is 1 to 12 letters (A to Z) or digits, with no spaces between them."]
  expect tab.address() == "/" and tab.is_focused("Shift code")
  expect tab.stored(:unsent, "shifts") is none

  tab.type("Shift code", "MON")
  expect not tab.is_visible(code_rule)
}

test "shifts are listed from their first turn, the last begun first, and each resumes" {
  tab = shift_after("7", [[[:refuse(:kindly)]], [[:refuse(:kindly)]], [[:ask(:how_paid)]]])
  tab.click("The queue")
  start_shift(tab, "UNSAID")
  tab.click("The queue")
  expect listed(tab) == ["7", "Customer 3 of 6"]

  start_shift(tab, "007")
  take_turn(tab, ["Acknowledge/Say sorry"])
  tab.click("The queue")
  tab.click("7")
  expect tab.texts(css("h1, .divider")) == [deal("7")[2].name, "Turn 1"]
  take_turn(tab, ["Acknowledge/Say sorry"])

  tab.visit("/")
  expect listed(tab) == ["007", "Customer 1 of 6", "7", "Customer 3 of 6"]
  tab.click("007")
  expect tab.texts(css("h1, .divider")) == [deal("007")[0].name, "Turn 1"]
}

test "a finished shift is listed with its verdict, and its code opens its report" {
  (is_ready, verdict) = each((true, "Ready for the desk"), (false, "Not yet"))
  var turns = deal("A").map(it => careful_turns(it.facts))
  if not is_ready { turns[5] = [[:refuse(:flatly)]] }
  tab = shift_after("A", turns)
  tab.click("Back to the queue")
  expect listed(tab) == ["A", verdict]
  expect (tab.count(css(".begun .success")) == 1) == is_ready
  start_shift(tab, "a")
  expect tab.texts(css("h1")) == [verdict]
}
