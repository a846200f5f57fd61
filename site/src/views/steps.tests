// Steps that the page tests share.
import test_tabs { BrowserTab, role }

// Each move is written as its tab and its label, as in "Ask/What happened?".
pub fn pick(tab: BrowserTab, moves: [Str]) {
  for move in moves {
    (group, label) = move.cut('/')
    tab.click(role(:tab, group))
    tab.click(role(:button, label else panic("a move needs a tab and a label")))
  }
}

pub fn take_turn(tab: BrowserTab, moves: [Str]) {
  pick(tab, moves)
  tab.click("Say it")
}
