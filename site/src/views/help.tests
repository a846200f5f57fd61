import test_tabs { css, open_tab }

with test_tabs

test "the help can be read in the middle of a turn without losing it" {
  tab = open_tab("/desk/marion")
  tab.click("What happened?")
  tab.click("How it works")
  expect tab.is_visible("Offered what policy hadn't cleared: −10. Broke a promise: −15.")
  tab.click("Got it")
  expect tab.count(css("dialog")) == 0 and tab.texts(css(".drafted")) == ["What happened?"]
}

test "the help gives every limit on the total" {
  tab = open_tab("/")
  tab.click("How it works")
  expect tab.is_visible(
    "A pass takes 50 marks. Your total is at most 49 if you get no marks for courtesy, if you refuse while any remedy still shows as “Allowed” or “Unchecked”, if you serve her a remedy that still shows as “Unchecked”, or if you break a promise of a remedy or to put it right."
  )
}

test "the help explains the forecast" {
  tab = open_tab("/")
  tab.click("How it works")
  expect tab.is_visible(
    "The forecast by “Say it” shows her patience now and after your turn, and warns if she would walk out. It gives a range if that depends on something you haven't learned."
  )
}

test "the help explains shifts" {
  tab = open_tab("/")
  tab.click("How it works")
  expect tab.has_text(css("dialog"), "A shift is one try each at six strangers")
  expect tab.has_text(css("dialog"), "if you average at least 75, with no total under 50.")
  expect tab.has_text(
    css("dialog"),
    "“Not yet” whenever “Was rude to her” is on 2 or more receipts.",
  )
}
