// What happens to turns that storage has no room for.
import test_tabs { BrowserTab, css, open_tab, role, wait }
import ./views/steps { take_turn }

with test_tabs

const not_saved = "Your changes couldn't be saved on this device."
const sorry = "You: I'm sorry. A broken kettle is a real nuisance."
const what_happened = "You: Can you tell me what happened to it?"

fn notices(tab: BrowserTab) -> List<Text> {
  tab.texts(role(:alert)).filter_map(it => it.strip_suffix(" Dismiss").map(words => copy words))
}

fn said(tab: BrowserTab) -> List<Text> { tab.texts(css(".trainee")) }

// Says one turn that's saved, and one that isn't.
fn tab_with_unsaved_turn(address: Str) -> BrowserTab {
  tab = open_tab(address)
  take_turn(tab, ["Acknowledge/Say sorry"])
  tab.set_storage_full(true)
  take_turn(tab, ["Acknowledge/Thank her"])
  expect notices(tab) == [not_saved]
  tab.click("Dismiss")
  expect notices(tab) == []
  tab
}

test "every turn that can't be saved brings the notice back" {
  tab = tab_with_unsaved_turn(each("/shift/MONDAY1", "/desk/marion"))
  take_turn(tab, ["Ask/What happened?"])
  expect notices(tab) == [not_saved] and said(tab).size == 3
}

test "once there's room, the next turn saves all of a shift's, and keeps another tab's" {
  first = tab_with_unsaved_turn("/shift/MONDAY1")
  take_turn(first, ["Ask/What happened?"])
  first.set_storage_full(false)
  second = open_tab("/shift/OTHER")
  take_turn(second, ["Acknowledge/Say sorry"])
  wait(1s)

  take_turn(first, [
    "Ask/When was it bought?",
    "Explain/Cover ends after a year",
    "Finish/Refuse kindly",
  ])
  first.click("Next customer")
  take_turn(first, ["Acknowledge/Say sorry"])
  expect notices(first) == []
  first.reload()
  expect first.texts(css(".banner > span, h1")) == ["Shift MONDAY1", "Customer 2 of 6", "Lorna"]
  expect said(first) == [sorry]
  second.reload()
  expect said(second) == [sorry]
}

test "Marion keeps all of her turns too, if the other tab spoke to Dot" {
  first = tab_with_unsaved_turn("/desk/marion")
  take_turn(first, ["Ask/What happened?"])
  first.set_storage_full(false)
  second = open_tab("/desk/dot")
  take_turn(second, ["Acknowledge/Say sorry"])
  wait(1s)

  take_turn(first, ["Ask/When was it bought?"])
  before = said(first)
  first.reload()
  expect before.size == 4 and said(first) == before
  second.reload()
  expect said(second) == [sorry]
}

test "what another tab saves to the same customer stands, and the first says that it lost a turn" {
  (address, name, patience) =
    each(("/shift/MONDAY1", "shift MONDAY1", 6), ("/desk/marion", "your talk with Marion", 9))
  first = tab_with_unsaved_turn(address)
  first.set_storage_full(false)
  second = open_tab(address)
  take_turn(second, ["Ask/What happened?"])
  wait(1s)
  for tab in [first, second] {
    expect said(tab) == [sorry, what_happened] and tab.is_visible("Patience {patience} of 12")
  }

  expect notices(first) == ["Another tab changed {name}, so this tab lost 1 unsaved turn there."]
  expect notices(second) == []

  take_turn(first, ["Ask/When was it bought?"])
  first.reload()
  expect said(first) == [sorry, what_happened, "You: When was it bought?"]
}
