// What happens to turns that storage has no room for.
import test_tabs { BrowserTab, css, open_tab, role, wait }
import ./views/shift_list { start_shift }
import ./views/steps { take_turn }

with test_tabs

const not_saved = "Your changes couldn't be saved on this device."
const sorry = "You: I'm sorry. A broken kettle is a real nuisance."
const what_happened = "You: Can you tell me what happened to it?"

fn notices(tab: BrowserTab) -> List<Text> {
  tab.texts(role(:alert)).filter_map(it => it.strip_suffix(" Dismiss").map(words => copy words))
}

fn said(tab: BrowserTab) -> List<Text> { tab.texts(css(".trainee")) }

// Says one turn that's saved, and one that isn't.
fn tab_with_unsaved_turn(address: Str) -> BrowserTab {
  tab = open_tab(address)
  take_turn(tab, ["Acknowledge/Say sorry"])
  tab.set_storage_full(true)
  take_turn(tab, ["Acknowledge/Thank her"])
  expect notices(tab) == [not_saved]
  tab.click("Dismiss")
  expect notices(tab) == []
  tab
}

test "every turn that can't be saved brings the notice back" {
  tab = tab_with_unsaved_turn(each("/shift/MONDAY1", "/desk/marion"))
  take_turn(tab, ["Ask/What happened?"])
  expect notices(tab) == [not_saved] and said(tab).size == 3
}

test "once there's room, the next turn saves all of a shift's, and keeps another tab's" {
  first = tab_with_unsaved_turn("/shift/MONDAY1")
  take_turn(first, ["Ask/What happened?"])
  first.set_storage_full(false)
  second = open_tab("/shift/OTHER")
  take_turn(second, ["Acknowledge/Say sorry"])
  wait(1s)

  take_turn(first, [
    "Ask/When was it bought?",
    "Explain/Cover ends after a year",
    "Finish/Refuse kindly",
  ])
  first.click("Next customer")
  take_turn(first, ["Acknowledge/Say sorry"])
  expect notices(first) == []
  first.reload()
  expect first.texts(css(".banner > span, h1")) == ["Shift MONDAY1", "Customer 2 of 6", "Lorna"]
  expect said(first) == [sorry]
  second.reload()
  expect said(second) == [sorry]
}

test "Marion keeps all of her turns too, if the other tab spoke to Dot" {
  first = tab_with_unsaved_turn("/desk/marion")
  take_turn(first, ["Ask/What happened?"])
  first.set_storage_full(false)
  second = open_tab("/desk/dot")
  take_turn(second, ["Acknowledge/Say sorry"])
  wait(1s)

  take_turn(first, ["Ask/When was it bought?"])
  before = said(first)
  first.reload()
  expect before.size == 4 and said(first) == before
  second.reload()
  expect said(second) == [sorry]
}

test "what another tab saves to the same customer stands, and the first says that it lost a turn" {
  (address, name, patience) =
    each(("/shift/MONDAY1", "shift MONDAY1", 6), ("/desk/marion", "your talk with Marion", 9))
  first = tab_with_unsaved_turn(address)
  first.set_storage_full(false)
  second = open_tab(address)
  take_turn(second, ["Ask/What happened?"])
  wait(1s)
  for tab in [first, second] {
    expect said(tab) == [sorry, what_happened] and tab.is_visible("Patience {patience} of 12")
  }

  expect notices(first) == ["Another tab changed {name}, so this tab lost 1 unsaved turn there."]
  expect notices(second) == []

  take_turn(first, ["Ask/When was it bought?"])
  first.reload()
  expect said(first) == [sorry, what_happened, "You: When was it bought?"]
}

table Counter | label: Str | is_shift: Bool {
  monday      | "MONDAY1"  | true
  other       | "OTHER"    | true
  marion      | "Marion"   | false
  dot         | "Dot"      | false
}

type TabNumber = Int where 0 <= it <= 1
data Step { speaker: TabNumber, counter: Counter, is_full: Bool }
type Steps = List<Step> where it.size <= 10

// It follows links, since loading an address would forget what's unsaved.
fn go_to(tab: BrowserTab, counter: Counter) {
  tab.click("Harrow & Finch")
  if counter.is_shift { start_shift(tab, counter.label) } else { tab.click(counter.label) }
}

fn dismiss_all(tab: BrowserTab) -> List<Text> {
  shown = notices(tab)
  for _ in shown { tab.click(css("[role=alert]:first-child button")) }
  shown
}

// The model keeps just the trainee's lines, for each counter: those saved, and each tab's others.
test "whatever two tabs say while storage fills and empties, each turn is saved or owned up to" (
  steps: Steps,
) {
  set_time_limit(120s)

  tabs = [open_tab("/"), open_tab("/")]
  var saved = List.filled(4, List<Text>()), unsaved = List.filled(2, List.filled(4, List<Text>()))
  for step in steps {
    (me, other, at) = (step.speaker, 1 - step.speaker, Int(step.counter))
    for tab in tabs { go_to(tab, step.counter) }
    if tabs[me].count(css(".composer")) == 0 { continue }

    tabs[me].set_storage_full(step.is_full)
    take_turn(tabs[me], [["Acknowledge/Say sorry", "Ask/What happened?"][me]])
    wait(1s)
    unsaved[me][at].push([sorry, what_happened][me])

    var lost = List<Text>()
    for counter in Counter.all.filter(
      it => not step.is_full and not unsaved[me][Int(it)].is_empty()
    ) {
      saved[Int(counter)] += replace(edit unsaved[me][Int(counter)], [])
      if not replace(edit unsaved[other][Int(counter)], []).is_empty() { lost.push(counter.label) }
    }

    expect dismiss_all(tabs[me]) == if step.is_full { [not_saved] } else { [] }
    told = dismiss_all(tabs[other])
    expect told.size == lost.size and lost.all(label => told.any(it => it.contains(label)))
    for number, tab in tabs { expect said(tab) == saved[at] + unsaved[number][at] }
  }

  tabs[0].reload()
  for counter in Counter.all {
    go_to(tabs[0], counter)
    expect said(tabs[0]) == saved[Int(counter)]
  }
}
