// Whole shifts, worked the careful way by a trainee who knows nothing but what's on the screen.
import test_tabs { BrowserTab, css, open_tab }
import ../views/steps { start_shift, take_opening_turn, take_turn }

with test_tabs

fn noted(tab: BrowserTab, heading: Str) -> Text {
  notes = tab.texts(css(".clues > *"))
  notes[(notes.find(heading) else panic("no such note")) + 1]
}

table search_for(payment: Str) -> Str {
  "Her card"          => "Look up/Search card sales"
  "Cash, as a member" => "Look up/Search members' cash sales"
  else                => "Look up/Search gift sales"
}

table would_suit(need: Str) -> List<Text> {
  "A kettle that boils today"   => [
    "Spare base", "Repair and loan", "Replacement", "Store credit", "Refund",
  ]
  "No second trip to the store" => ["Spare base", "Replacement", "Refund"]
  "This very kettle, working"   => ["Spare base", "Repair", "Repair and loan"]
  "Any model but this one"      => ["Store credit", "Refund"]
  else                          => ["Refund"]
}

fn explanation_of(cross: Str) -> Text {
  match cross.cut('(').0.trim() {
    "Sale on record" => "Explain/We need a record of the sale"
    "Not an accident" => "Explain/Accidents aren't covered"
    "Within 365 days" => "Explain/Cover ends after a year"
    "Within 90 days" => "Explain/Swaps and credit end at 90 days"
    "Within 30 days" => "Explain/Refunds end at 30 days"
    "Paid by her card" => "Explain/Refunds go to her own card"
    "In stock" => "Explain/We have none in stock"
    else => "Explain/A new base won't fix it"
  }
}

fn last_turn(tab: BrowserTab) -> List<Text> {
  if tab.texts(css("div.entry li.danger")).first() is some(cross) {
    return [explanation_of(cross), "Finish/Refuse kindly"]
  }

  var moves = List<Text>(), offers = List<(Int, Text)>()
  for at, row in tab.texts(css(".remedy > :is(b, small, .badge)")).chunks(3) {
    if row[0] == noted(tab, "Asks for") and row[2] == "Not allowed" {
      moves.push(explanation_of(tab.texts(css(".remedy:nth-child({at + 1}) li.danger"))[0]))
    }

    if row[2] == "Allowed" and would_suit(noted(tab, "Real need")).has(row[0]) {
      offers.push((row[1].cut('$').1?.to_int() else panic("no cost"), row[0]))
    }
  }

  (_, cheapest) = offers.min() else panic("nothing suits her")
  moves + ["Offer/Offer {cheapest.lower_ascii()}", "Finish/Ring it up"]
}

fn serve_carefully(tab: BrowserTab) {
  take_opening_turn(tab)
  take_turn(tab, [
    "Ask/What do you need most?",
    "Ask/How was it paid for?",
    "Acknowledge/Thank her",
  ])
  take_turn(tab, [
    search_for(noted(tab, "Payment")),
    "Look up/Test the kettle",
    "Look up/Check the stock",
  ])
  take_turn(tab, last_turn(tab).map(move => move[..]))
}

test "the careful way is ready for the desk, and leaves the nine as they were" {
  set_time_limit(120s)

  tab = open_tab("/desk/marion")
  take_turn(tab, ["Ask/What happened?"])
  tab.visit("/desk/dot")
  take_turn(tab, ["Finish/Refuse kindly"])
  before = tab.stored(:local, "rehearsals")

  // Between them, these codes have each remedy as somebody's cheapest.
  (code, served) = each(("3", 4), ("6", 5))
  tab.click("The queue")
  start_shift(tab, code)
  for number in 1..=6 {
    serve_carefully(tab)
    expect not tab.screen().contains("/100")
    tab.click(if number < 6 { "Next customer" } else { "Read your report" })
  }

  expect tab.texts(css("h1, .figures dd"))
    == ["Ready for the desk", "100/100", "$0", "{served}", "0", "0"]
  expect tab.count(css(".habits li")) == 0

  tab.click("Back to the queue")
  expect tab.texts(css(".ticket .badge")) == ["Still waiting", "Best: 49/100"]
  expect tab.stored(:local, "rehearsals") == before
}
