import test_tabs { css, open_tab }
import ./views/steps { serve_marion, shift_after, take_turn }

with test_tabs

test "the queue has nine customers" {
  expect open_tab("/").texts(css(".ticket h2"))
    == ["Marion", "Priya", "Dot", "Inês", "Agnes", "Tamsin", "Jo", "Wen", "Beatrix"]
}

test "an unknown address leads back to the queue" {
  tab = open_tab("/desk/nobody")
  tab.click("Back to the queue")
  expect tab.count(css(".ticket")) == 9
}

test "each screen fits a phone, with every kind of move in sight" {
  tab = open_tab("/")
  tab.resize(360, 740)
  expect not tab.overflows_horizontally(css("html"))
  tab.click("Marion")
  expect not tab.overflows_horizontally(css("[role=tablist]"))
  serve_marion(tab, "Offer/Offer refund")
  expect not tab.overflows_horizontally(css("html"))
  tab.click("Read your debrief")
  expect not tab.overflows_horizontally(css("html"))
}

test "the help can be read in the middle of a turn without losing it" {
  tab = open_tab("/desk/marion")
  tab.click("What happened?")
  tab.click("How it works")
  expect tab.is_visible("Offered what policy hadn't cleared: −10. Broke a promise: −15.")
  tab.click("Got it")
  expect tab.count(css("dialog")) == 0 and tab.texts(css(".drafted")) == ["What happened?"]
}

test "the help gives every limit on the total" {
  tab = open_tab("/")
  tab.click("How it works")
  expect tab.is_visible(
    "A pass takes 50 marks. Your total is at most 49 if you get no marks for courtesy, if you refuse while any remedy still shows as “Allowed” or “Unchecked”, if you serve her a remedy that still shows as “Unchecked”, or if you break a promise of a remedy or to put it right."
  )
}

test "clicking at random never breaks the page" {
  set_time_limit(120s)
  open_tab("/desk/{each("marion", "beatrix")}").run_random_steps(120)
}

test "a ticket gives her place in the queue and a first impression, and nothing more" {
  tab = open_tab("/")
  expect tab.texts(css(".place")) == List.filled_by(9, at => "No. {at + 1}")
  expect tab.texts(css(".ticket:last-child .about > *"))
    == ["Beatrix", "Has already rung the bell twice."]
}

test "the help explains the forecast" {
  tab = open_tab("/")
  tab.click("How it works")
  expect tab.is_visible(
    "The forecast by “Say it” shows her patience now and after your turn, and warns if she would walk out. It gives a range if that depends on something you haven't learned."
  )
}

test "the help explains shifts" {
  tab = open_tab("/")
  tab.click("How it works")
  expect tab.has_text(css("dialog"), "A shift is one try each at six strangers")
  expect tab.has_text(css("dialog"), "if you average at least 75, with no total under 50.")
  expect tab.has_text(
    css("dialog"),
    "“Not yet” whenever “Was rude to her” is on 2 or more receipts.",
  )
}

test "each screen of a shift fits a phone, even with the widest code" {
  set_time_limit(120s)

  tab = shift_after("WWWWWWWWWWWW", List.filled(5, [[:refuse(:flatly)]]))
  tab.resize(360, 740)
  expect not tab.overflows_horizontally(css("html"))
  expect not tab.overflows_horizontally(css(".who"))
  take_turn(tab, ["Finish/Refuse kindly"])
  for step in [
    "The queue", "Work a shift", "WWWWWWWWWWWW", "Read your report", "Copy report", "Rosalind",
  ] {
    tab.click(step)
    expect not tab.overflows_horizontally(css("html"))
  }
}

test "clicking at random never breaks a shift or its report" {
  set_time_limit(120s)
  shift_after("7", List.filled(each(0, 6), [[:refuse(:kindly)]])).run_random_steps(80)
}
