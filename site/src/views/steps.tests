// Steps that the page tests share.
import test_tabs { BrowserTab, role }

// Each move is written as its tab and its label, as in "Ask/What happened?".
pub fn pick(tab: BrowserTab, moves: [Str]) {
  for move in moves {
    (group, label) = move.cut('/')
    tab.click(role(:tab, group))
    tab.click(role(:button, label else panic("a move needs a tab and a label")))
  }
}

pub fn take_turn(tab: BrowserTab, moves: [Str]) {
  pick(tab, moves)
  tab.click("Say it")
}

// Serves Marion without a slip, and gives her what `offer` names.
pub fn serve_marion(tab: BrowserTab, offer: Str) {
  take_turn(tab, [
    "Acknowledge/Say sorry",
    "Ask/Pressed for time?",
    "Acknowledge/Acknowledge her hurry",
  ])
  take_turn(tab, [
    "Ask/What happened?",
    "Look up/Search card sales",
    "Explain/Refunds end at 30 days",
  ])
  take_turn(tab, [offer, "Finish/Ring it up"])
}
