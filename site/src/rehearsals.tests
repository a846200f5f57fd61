// How the nine fare across reloads and tabs. Full storage is in saving.tests.
import test_tabs { css, open_tab, wait }
import ./views/steps { pick, take_turn }

with test_tabs

test "a reload brings back the same conversation, word for word" {
  tab = open_tab("/desk/agnes")
  take_turn(tab, ["Offer/Promise to find the sale", "Ask/How was it paid for?"])
  before = tab.texts(css(".chat p, .promise, .clues dd, .reading"))
  tab.reload()
  expect tab.count(css(".line")) == 3
  expect tab.texts(css(".chat p, .promise, .clues dd, .reading")) == before
}

test "two tabs add to one conversation, and only one of them can take back a promise" {
  (first, second) = (open_tab("/desk/marion"), open_tab("/desk/marion"))
  take_turn(first, ["Acknowledge/Say sorry", "Offer/Offer refund"])
  wait(1s)
  pick(first, ["Offer/Take back “Refund”"])
  pick(second, ["Offer/Take back “Refund”", "Ask/What happened?"])
  first.click("Say it")
  expect second.texts(css(".drafted")) == ["What happened?"]
  second.click("Say it")
  wait(1s)
  expect first.texts(css(".divider")) == ["Turn 1", "Turn 2", "Turn 3"]
  expect first.texts(css(".promise .badge")) == ["Withdrawn"]
  expect first.texts(css(".chat p")) == second.texts(css(".chat p"))
}

test "the desk still works if what was saved can't be read" {
  tab = open_tab("/desk/marion")
  tab.store(:local, "rehearsals", "scribble")
  tab.reload()
  take_turn(tab, ["Ask/What happened?"])
  expect tab.texts(css(".divider")) == ["Turn 1"]
}

test "a chosen “Take back” leaves the turn when another tab starts over" {
  (first, second) = (open_tab("/desk/marion"), open_tab("/desk/marion"))
  take_turn(first, ["Offer/Offer refund"])
  pick(first, ["Acknowledge/Say sorry", "Offer/Take back “Refund”", "Acknowledge/Thank her"])
  wait(1s)
  second.click("Start over")
  second.click("Yes, start over")
  wait(1s)
  expect first.texts(css(".drafted, .count")) == ["Say sorry", "Thank her", "2 of 3"]
  expect second.is_focused(css("#next-step"))

  first.click("Say it")
  expect first.texts(css(".change")) == ["+2 patience", "+1 patience", "−1 patience"]
}
