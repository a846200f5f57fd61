// How a shift fares across reloads and tabs. Full storage is in saving.tests.
import test_tabs { BrowserTab, css, open_tab, wait }
import ./rules/strangers { deal }
import ./views/steps { banner, pick, refuse_and_move_on, take_turn }
import ./words/stranger_scripts { stranger_script }

with test_tabs

test "a reload resumes the shift, and Back doesn't return to anyone" {
  tab = open_tab("/")
  tab.visit("/shift/MONDAY1")
  refuse_and_move_on(tab)
  refuse_and_move_on(tab)
  take_turn(tab, ["Ask/When was it bought?"])
  before = tab.texts(css(".chat p"))
  expect before.has("{deal("MONDAY1")[2].name}: {stranger_script(deal("MONDAY1")[2]).when_bought}")

  tab.reload()
  expect banner(tab)[1] == "Customer 3 of 6" and tab.texts(css(".chat p")) == before
  tab.back()
  expect tab.address() == "/"
  tab.forward()
  expect banner(tab)[1] == "Customer 3 of 6" and tab.texts(css(".chat p")) == before
}

test "a turn that's half built is dropped when another tab moves on" {
  (first, second) = (open_tab("/shift/MONDAY1"), open_tab("/shift/MONDAY1"))
  pick(first, ["Acknowledge/Say sorry"])
  refuse_and_move_on(second)
  wait(1s)
  expect banner(first)[1] == "Customer 2 of 6"
  expect first.texts(css(".drafted, .count, .line")) == ["0 of 3"] and first.is_disabled("Say it")
}

// What's saved once these turns have been said, in a browser of its own.
fn saved_after(steps: fn(BrowserTab)) -> Text? {
  tab = open_tab("/shift/MONDAY1", browser: "other")
  steps(tab)
  tab.stored(:unsent, "shifts")
}

test "a half-built turn is dropped if its tab hears of the next customer late, or not at all" {
  is_heard = each(true, false)
  theirs = saved_after(other => refuse_and_move_on(other))
  tab = open_tab("/shift/MONDAY1")
  pick(tab, ["Acknowledge/Say sorry"])
  tab.store(:unsent, "shifts", theirs, is_heard: is_heard)
  if not is_heard { tab.click("Say it") }

  expect banner(tab)[1] == "Customer 2 of 6"
  expect tab.texts(css(".drafted, .count, .line")) == ["0 of 3"]
  expect tab.stored(:unsent, "shifts") == theirs
}

test "“Next customer” in a tab that's behind skips nobody's last words" {
  theirs = saved_after(other => {
    refuse_and_move_on(other)
    take_turn(other, ["Finish/Refuse kindly"])
  })

  tab = open_tab("/shift/MONDAY1")
  take_turn(tab, ["Finish/Refuse kindly"])
  tab.store(:unsent, "shifts", theirs, is_heard: false)
  tab.click("Next customer")
  expect banner(tab)[1] == "Customer 2 of 6" and tab.is_visible("Next customer")
}

test "a tab that's behind adds its turn to the other's, and unsays nothing" {
  theirs = saved_after(other => take_turn(other, ["Acknowledge/Say sorry"]))
  tab = open_tab("/shift/MONDAY1")
  tab.store(:unsent, "shifts", theirs, is_heard: false)
  take_turn(tab, ["Acknowledge/Thank her"])
  expect tab.texts(css(".trainee")) == [
    "You: I'm sorry. A broken kettle is a real nuisance.",
    "You: Thank you for bearing with me.",
  ]
}
