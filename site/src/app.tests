import test_tabs { css, open_tab }
import ./views/steps { serve_marion, shift_after, take_opening_turn, take_turn }

with test_tabs

test "the README's first customer goes as it says" {
  tab = open_tab("/")
  tab.click("Marion")
  expect tab.texts(css(".customer, .reading")) == [
    "Patience 9 of 12",
    "Marion: This kettle is dead and I want a refund. And no, I haven't got the receipt.",
  ]
  take_opening_turn(tab)
  expect tab.is_visible("Patience 11 of 12") and tab.is_visible("Dad leaves hospital at two")
  take_turn(tab, ["Ask/What do you need most?", "Ask/How was it paid for?"])
  expect tab.is_visible("Patience 10 of 12")
  expect tab.is_visible("A kettle that boils today") and tab.is_visible("Her card")
  take_turn(tab, ["Look up/Search card sales", "Look up/Test the kettle"])
  expect tab.texts(css(".screen"))
    == ["Sale found: $60, card, 47 days ago", "Bench test: factory fault in the jug"]
  expect tab.is_visible("Patience 7 of 12")
  expect tab.texts(css(".remedy .badge")).last() == "Not allowed"

  for (offer, headline, total) in [
    ("Offer/Offer repair and loan", "Just the right remedy", "100/100"),
    ("Offer/Offer store credit", "Satisfied, at a price", "90/100"),
  ] {
    take_turn(tab, ["Explain/Refunds end at 30 days", offer, "Finish/Ring it up"])
    expect tab.texts(css(".customer")).last()
      == "Marion: He'll have his tea by three. Thank you, really."
    expect tab.is_visible("Patience 7 of 12")
    tab.click("Read your debrief")
    expect tab.texts(css("h1, .total b")) == [headline, total]
    tab.click("Retry from turn 4")
  }
}

test "each address has its own title" {
  (address, title) = each(
    ("/", "Returns Desk Rehearsal"),
    ("/desk/ines", "Inês at the returns desk"),
    ("/debrief/ines", "Debrief: Inês"),
    ("/shift/monday1", "Shift MONDAY1"),
    ("/shift/MONDAY1/debrief/1", "No debrief yet"),
    ("/shift/A-1", "That isn't a shift code"),
    ("/desk/nobody", "Not found"),
  )
  expect open_tab(address).title() == title
}

test "an unknown address leads back to the queue" {
  tab = open_tab("/desk/nobody")
  tab.click("Back to the queue")
  expect tab.count(css(".ticket")) == 9
}

test "each screen fits a phone, with every kind of move in sight" {
  tab = open_tab("/")
  tab.resize(360, 740)
  expect not tab.overflows_horizontally(css("html"))
  tab.click("Marion")
  expect not tab.overflows_horizontally(css("[role=tablist]"))
  serve_marion(tab, "Offer/Offer refund")
  expect not tab.overflows_horizontally(css("html"))
  tab.click("Read your debrief")
  expect not tab.overflows_horizontally(css("html"))
}

test "clicking at random never breaks the page" {
  set_time_limit(120s)
  open_tab("/desk/{each("marion", "beatrix")}").run_random_steps(120)
}

test "each screen of a shift fits a phone, even with the widest code" {
  set_time_limit(120s)

  tab = shift_after("WWWWWWWWWWWW", List.filled(5, [[:refuse(:flatly)]]))
  tab.resize(360, 740)
  expect not tab.overflows_horizontally(css("html"))
  expect not tab.overflows_horizontally(css(".who"))
  take_turn(tab, ["Finish/Refuse kindly"])
  for step in [
    "The queue", "Work a shift", "WWWWWWWWWWWW", "Read your report", "Copy report", "Rosalind",
  ] {
    tab.click(step)
    expect not tab.overflows_horizontally(css("html"))
  }
}

test "clicking at random never breaks a shift or its report" {
  set_time_limit(120s)
  shift_after("7", List.filled(each(0, 6), [[:refuse(:kindly)]])).run_random_steps(80)
}
