// Steps that the page tests share.
import json
import test_tabs { BrowserTab, css, open_blank_tab, open_tab, role }
import ../rules/customers { Customer }
import ../rules/moves { Turn }
import ../rules/progress { Progress }
import ../rules/shift { Logbook, work }
import ../rules/shift_code { Code }

// Opens her desk with these turns already saved, which is quicker than clicking through them.
pub fn desk_after(customer: Customer, turns: [Turn]) -> BrowserTab {
  tab = open_blank_tab()
  save_turns(tab, customer, turns)
  tab.visit("/desk/{customer.name}")
  tab
}

// Turns that are saved in this way earn no best mark, so a test of that has to click through them.
pub fn debrief_of(customer: Customer, turns: [Turn]) -> BrowserTab {
  tab = desk_after(customer, turns)
  tab.click("Read your debrief")
  tab
}

// Replaces all that's saved. An open page takes this as a change from another tab.
pub fn save_turns(tab: BrowserTab, customer: Customer, turns: [Turn]) {
  tab.store(:local, "rehearsals", json.encode(Map.of([customer], it => (it, Progress { turns }))))
}

// Opens a shift with these turns already said to each customer in order.
pub fn shift_after(code: Code, turns_for_each: [List<Turn>]) -> BrowserTab {
  var book = Logbook()
  work(edit book, code, turns_for_each)
  tab = open_tab("/shift/{code}")
  tab.store(:unsent, "shifts", json.encode(book))
  tab
}

// Each move is written as its tab and its label, as in "Ask/What happened?".
pub fn pick(tab: BrowserTab, moves: [Str]) {
  for move in moves {
    (group, label) = move.cut('/')
    tab.click(role(:tab, group))
    tab.click(role(:button, label else panic("a move needs a tab and a label")))
  }
}

pub fn take_turn(tab: BrowserTab, moves: [Str]) {
  pick(tab, moves)
  tab.click("Say it")
}

// Picks up a chosen move, and drops it this many places later, or earlier if that's negative.
pub fn move_by_keys(tab: BrowserTab, move: Str, places: Int) {
  tab.press_in("Move {move}", "space")
  for _ in 0..places.abs() {
    tab.press(if places < 0 { "left" } else { "right" })
  }

  tab.press("space")
}

pub fn start_shift(tab: BrowserTab, typed: Str) {
  tab.type("Shift code", typed)
  tab.click("Work a shift")
}

// Says `hear_her_out`.
pub fn take_opening_turn(tab: BrowserTab) {
  take_turn(tab, [
    "Acknowledge/Say sorry",
    "Ask/Pressed for time?",
    "Acknowledge/Acknowledge her hurry",
  ])
}

// Serves Marion without a slip, and gives her what `offer` names.
pub fn serve_marion(tab: BrowserTab, offer: Str) {
  take_opening_turn(tab)
  take_turn(tab, [
    "Ask/What happened?",
    "Look up/Search card sales",
    "Explain/Refunds end at 30 days",
  ])
  take_turn(tab, [offer, "Finish/Ring it up"])
}

pub fn refuse_and_move_on(tab: BrowserTab) {
  take_turn(tab, ["Finish/Refuse kindly"])
  tab.click("Next customer")
}

// The shift's code, and how far along it is.
pub fn banner(tab: BrowserTab) -> List<Text> { tab.texts(css(".banner > span")) }
