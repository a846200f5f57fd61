// What happens to turns that storage has no room for.
import random
import test_tabs { BrowserTab, TabStorageArea, css, open_tab, role, wait }
import ./views/steps { banner, refuse_and_move_on, start_shift, take_turn }

with test_tabs

const not_saved = "Your changes couldn't be saved on this device."
const sorry = "You: I'm sorry. A broken kettle is a real nuisance."
const what_happened = "You: Can you tell me what happened to it?"

fn notices(tab: BrowserTab) -> List<Text> {
  tab.texts(role(:alert)).filter_map(it => it.strip_suffix(" Dismiss").map(words => copy words))
}

fn said(tab: BrowserTab) -> List<Text> { tab.texts(css(".trainee")) }

// Says one turn that's saved, and one that isn't.
fn tab_with_unsaved_turn(address: Str) -> BrowserTab {
  tab = open_tab(address)
  take_turn(tab, ["Acknowledge/Say sorry"])
  tab.set_storage_full(true)
  take_turn(tab, ["Acknowledge/Thank her"])
  expect notices(tab) == [not_saved]
  tab.click("Dismiss")
  expect notices(tab) == []
  tab
}

test "the desk still works if nothing can be saved" {
  tab = open_tab("/desk/marion")
  tab.set_storage_full(true)
  take_turn(tab, ["Ask/What happened?"])
  take_turn(tab, ["Ask/When was it bought?"])
  expect tab.texts(css(".divider")) == ["Turn 1", "Turn 2"]
}

test "if nothing can be saved, leaving the desk still unsays nothing" {
  tab = open_tab("/")
  tab.visit("/shift/MONDAY1")
  tab.set_storage_full(true)
  refuse_and_move_on(tab)
  tab.click("The queue")
  tab.back()
  expect banner(tab)[1] == "Customer 2 of 6"
}

test "catching up unsays no turn that couldn't be saved" {
  tab = open_tab(each("/desk/marion", "/shift/MONDAY1"))
  take_turn(tab, ["Acknowledge/Say sorry"])
  tab.set_storage_full(true)
  take_turn(tab, ["Acknowledge/Thank her"])
  tab.hide()
  tab.show()
  expect tab.texts(css(".divider")) == ["Turn 1", "Turn 2"]
}

test "every turn that can't be saved brings the notice back" {
  tab = tab_with_unsaved_turn(each("/shift/MONDAY1", "/desk/marion"))
  take_turn(tab, ["Ask/What happened?"])
  expect notices(tab) == [not_saved] and said(tab).size == 3
}

test "once there's room, the next turn saves all of a shift's, and keeps another tab's" {
  first = tab_with_unsaved_turn("/shift/MONDAY1")
  take_turn(first, ["Ask/What happened?"])
  first.set_storage_full(false)
  second = open_tab("/shift/OTHER")
  take_turn(second, ["Acknowledge/Say sorry"])
  wait(1s)

  take_turn(first, [
    "Ask/When was it bought?",
    "Explain/Cover ends after a year",
    "Finish/Refuse kindly",
  ])
  first.click("Next customer")
  take_turn(first, ["Acknowledge/Say sorry"])
  expect notices(first) == []
  first.reload()
  expect first.texts(css(".banner > span, h1")) == ["Shift MONDAY1", "Customer 2 of 6", "Lorna"]
  expect said(first) == [sorry]
  second.reload()
  expect said(second) == [sorry]
}

test "Marion keeps all of her turns too, if the other tab spoke to Dot" {
  first = tab_with_unsaved_turn("/desk/marion")
  take_turn(first, ["Ask/What happened?"])
  first.set_storage_full(false)
  second = open_tab("/desk/dot")
  take_turn(second, ["Acknowledge/Say sorry"])
  wait(1s)

  take_turn(first, ["Ask/When was it bought?"])
  before = said(first)
  first.reload()
  expect before.size == 4 and said(first) == before
  second.reload()
  expect said(second) == [sorry]
}

test "what another tab saves to the same customer stands, and the first says that it lost a turn" {
  (address, name, patience) =
    each(("/shift/MONDAY1", "shift MONDAY1", 6), ("/desk/marion", "your talk with Marion", 9))
  first = tab_with_unsaved_turn(address)
  first.set_storage_full(false)
  second = open_tab(address)
  take_turn(second, ["Ask/What happened?"])
  wait(1s)
  for tab in [first, second] {
    expect said(tab) == [sorry, what_happened] and tab.is_visible("Patience {patience} of 12")
  }

  expect notices(first) == ["Another tab changed {name}, so this tab lost 1 unsaved turn there."]
  expect notices(second) == []

  take_turn(first, ["Ask/When was it bought?"])
  first.reload()
  expect said(first) == [sorry, what_happened, "You: When was it bought?"]
}

test "a turn with one of the nine saves a shift's unsaved turns too, and the other way round" {
  (address, elsewhere) = each(("/shift/MONDAY1", Counter.marion), ("/desk/marion", Counter.monday))
  tab = tab_with_unsaved_turn(address)
  tab.set_storage_full(false)
  go_to(tab, elsewhere)
  take_turn(tab, ["Acknowledge/Say sorry"])
  tab.visit(address)
  expect said(tab).size == 2
}

test "a loss with one of the nine leaves a shift's unsaved turn to be saved" {
  first = tab_with_unsaved_turn("/desk/marion")
  take_turn(first, ["Ask/What happened?"])
  go_to(first, :monday)
  take_turn(first, ["Acknowledge/Say sorry"])
  first.set_storage_full(false)
  take_turn(open_tab("/desk/marion"), ["Ask/When was it bought?"])
  lost = "Another tab changed your talk with Marion, so this tab lost 2 unsaved turns there."
  expect notices(first) == [not_saved, lost]
  take_turn(first, ["Acknowledge/Thank her"])
  expect notices(first) == [lost]

  first.reload()
  expect said(first) == [sorry, "You: Thank you for bearing with me."]
  expect first.is_visible("Zofia") and first.is_visible("Patience 7 of 12")
  go_to(first, :marion)
  expect said(first) == [sorry, "You: When was it bought?"] and first.is_visible("Patience 9 of 12")
}

test "a tab that missed the other's save owns up when it's shown, or else at its next turn" {
  (address, area, key): (Text, TabStorageArea, Text) =
    each(("/shift/MONDAY1", :unsent, "shifts"), ("/desk/marion", :local, "rehearsals"))
  other = open_tab(address, browser: "other")
  take_turn(other, ["Acknowledge/Say sorry"])
  take_turn(other, ["Ask/What happened?"])

  tab = tab_with_unsaved_turn(address)
  take_turn(tab, ["Ask/How was it paid for?"])
  tab.set_storage_full(false)
  tab.store(area, key, other.stored(area, key), is_heard: false)
  is_shown_again = each(true, false)
  if is_shown_again {
    tab.hide()
    tab.show()
  } else {
    take_turn(tab, ["Acknowledge/Say sorry"])
  }

  expect notices(tab).size == 1 and notices(tab)[0].ends_with("lost 2 unsaved turns there.")
  own: List<Text> = if is_shown_again { [] } else { [sorry] }
  expect said(tab)[..2] == [sorry, what_happened] and said(tab)[2..] == own
}

test "making room by clearing storage loses none of the conversation in hand" {
  (address, area, key): (Text, TabStorageArea, Text) =
    each(("/shift/MONDAY1", :unsent, "shifts"), ("/desk/marion", :local, "rehearsals"))
  tab = tab_with_unsaved_turn(address)
  tab.set_storage_full(false)
  tab.store(area, key, none)
  take_turn(tab, ["Ask/What happened?"])
  expect notices(tab) == []
  tab.reload()
  expect said(tab).size == 3
}

test "a best mark and a fresh start wait for room too" {
  tab = tab_with_unsaved_turn("/desk/dot")
  take_turn(tab, ["Ask/What happened?", "Explain/Accidents aren't covered", "Finish/Refuse kindly"])
  tab.click("Start over")
  tab.click("Yes, start over")
  tab.set_storage_full(false)
  go_to(tab, :marion)
  take_turn(tab, ["Acknowledge/Say sorry"])
  tab.visit("/")
  expect tab.texts(css(".ticket .badge")) == ["Still waiting", "Best: 100/100"]
  tab.click("Dot")
  expect said(tab) == []
}

test "no turn is said to be lost if only “Next customer” was unsaved" {
  (first, second) = (open_tab("/shift/MONDAY1"), open_tab("/shift/MONDAY1"))
  take_turn(first, ["Finish/Refuse kindly"])
  first.set_storage_full(true)
  first.click("Next customer")
  expect notices(first) == [not_saved]
  first.set_storage_full(false)
  second.click("Next customer")
  take_turn(second, ["Acknowledge/Say sorry"])
  expect notices(first) == [] and said(first) == [sorry]
}

test "the notice covers no part of building a turn, and leaves the focus somewhere when it goes" {
  tab = tab_with_unsaved_turn("/shift/MONDAY1")
  tab.resize(each(360, 1088), 740)
  take_turn(tab, ["Ask/What happened?"])
  expect not tab.bounding_box(css(".notice")).overlaps(tab.bounding_box(css(".composer")))
  tab.press_in("Dismiss", "enter")
  expect tab.count(css("body :focus")) == 1
}

table Counter | label: Str | is_shift: Bool {
  monday      | "MONDAY1"  | true
  other       | "OTHER"    | true
  marion      | "Marion"   | false
  dot         | "Dot"      | false
}

data Step { speaker: Int, counter: Counter, is_full: Bool }

// A generated parameter would bring 200 sessions, most of them short, and take several minutes.
fn draw_steps(seed: Int) -> List<Step> {
  var rng = random.new(seed)
  List.filled_by(10, _ => Step {
    speaker: rng.below(2),
    counter: Counter.all[rng.below(4)],
    is_full: rng.below(2) == 0,
  })
}

// It follows links, since loading an address would forget what's unsaved.
fn go_to(tab: BrowserTab, counter: Counter) {
  tab.click("Harrow & Finch")
  if counter.is_shift { start_shift(tab, counter.label) } else { tab.click(counter.label) }
}

fn dismiss_all(tab: BrowserTab) -> List<Text> {
  shown = notices(tab)
  for _ in shown { tab.click(css("[role=alert]:first-child button")) }
  shown
}

// The model keeps just the trainee's lines, for each counter: those saved, and each tab's others.
test "whatever two tabs say while storage fills and empties, each turn is saved or owned up to" {
  set_time_limit(120s)

  steps = draw_steps(each(0..16))
  tabs = [open_tab("/desk/marion"), open_tab("/desk/marion")]
  var showing = [Counter.marion, Counter.marion]
  var saved = List.filled(4, List<Text>()), unsaved = List.filled(2, List.filled(4, List<Text>()))
  for step in steps {
    (me, other, at) = (step.speaker, 1 - step.speaker, Int(step.counter))
    if replace(edit showing[me], step.counter) != step.counter { go_to(tabs[me], step.counter) }
    if tabs[me].count(css(".composer")) == 0 { continue }

    tabs[me].set_storage_full(step.is_full)
    take_turn(tabs[me], [["Acknowledge/Say sorry", "Ask/What happened?"][me]])
    unsaved[me][at].push([sorry, what_happened][me])

    var lost = List<Text>()
    for counter in Counter.all.filter(
      it => not step.is_full and not unsaved[me][Int(it)].is_empty()
    ) {
      saved[Int(counter)] += replace(edit unsaved[me][Int(counter)], [])
      if not replace(edit unsaved[other][Int(counter)], []).is_empty() { lost.push(counter.label) }
    }

    expect dismiss_all(tabs[me]) == if step.is_full { [not_saved] } else { [] }
    told = dismiss_all(tabs[other])
    expect told.size == lost.size and lost.all(label => told.any(it => it.contains(label)))
    for number, counter in showing {
      expect said(tabs[number]) == saved[Int(counter)] + unsaved[number][Int(counter)]
    }
  }

  for counter in Counter.all.filter(it => steps.any(step => step.counter == it)) {
    tabs[0].visit(if counter.is_shift { "/shift/{counter.label}" } else { "/desk/{counter.name}" })
    expect said(tabs[0]) == saved[Int(counter)]
  }
}
