import test_tabs { BrowserTab, css, open_blank_tab, open_tab }
import ../rules/customers { Customer }
import ../rules/model_answer { model_turns }
import ../rules/moves { Assurance, Manner, Move, Turn }
import ../rules/samples { hear_her_out, refused }
import ./steps { debrief_of, desk_after, take_turn }

with test_tabs

const discourteous = "Held to 49: no marks for courtesy"
const guessed = "Held to 49: refused without checking"
const unchecked = "Held to 49: served without checking"
const broke_word = "Held to 49: broke a promise to help"

fn skills(tab: BrowserTab) -> Text { tab.texts(css(".skills b")).join(" ") }

// What the receipt says below the skills, from top to bottom.
fn bottom_lines(tab: BrowserTab) -> List<Text> { tab.texts(css(".hold, .total b, .stamp")) }

test "a refusal that's both rude and a guess is held to 49, and so is the best mark" {
  tab = open_tab("/desk/dot")
  take_turn(tab, [
    "Ask/What did you do to it?",
    "Acknowledge/Ask her to calm down",
    "Finish/Refuse flatly",
  ])
  tab.click("Read your debrief")
  expect skills(tab) == "40/40 15/15 0/15 0/15 15/15"
  expect bottom_lines(tab) == [discourteous, guessed, "49/100", "Not yet"]
  tab.click("Back to the queue")
  expect tab.texts(css(".badge")) == ["Start here", "Best: 49/100"]
}

test "refusing at once fails, even when there was no remedy to find" {
  tab = debrief_of(each(Customer.dot, :jo, :beatrix), [[:refuse(:flatly)]])
  expect bottom_lines(tab) == [discourteous, guessed, "49/100", "Not yet"]
}

test "ruling out only the refund leaves a refusal a guess" {
  tab = debrief_of(:jo, [[:ask(:how_paid), :explain(:paid_by_card), :refuse(:kindly)]])
  expect skills(tab) == "40/40 15/15 0/15 15/15 15/15"
  expect bottom_lines(tab) == [guessed, "49/100", "Not yet"]
}

test "what was learned earlier in the same turn counts as known" {
  tab = debrief_of(:dot, [[:ask(:what_happened), :refuse(:kindly)]])
  expect skills(tab) == "40/40 15/15 0/15 15/15 15/15"
  expect bottom_lines(tab) == ["85/100", "Passed"]
}

test "no marks for courtesy holds the total even when she was served" {
  tab = debrief_of(:tamsin, [[:snap(:accuse), :offer(:refund), :ring_up]])
  expect tab.is_visible("Approved: Refund")
  expect skills(tab) == "40/40 15/15 0/15 0/15 5/15"
  expect bottom_lines(tab) == [discourteous, unchecked, "49/100", "Not yet"]

  checked = debrief_of(:tamsin, [
    [:snap(:accuse), :offer(:refund)],
    [:ask(:what_happened), :search(:cards), :ring_up],
  ])
  expect bottom_lines(checked) == [discourteous, "49/100", "Not yet"]
}

test "a sum that fails by itself isn't said to be held" {
  tab = debrief_of(:marion, refused)
  expect skills(tab) == "0/40 0/15 0/15 15/15 15/15"
  expect bottom_lines(tab) == ["30/100", "Not yet"]
}

test "a flat refusal passes if it was checked, and some marks for courtesy are left" {
  tab = open_tab("/desk/dot")
  take_turn(tab, [
    "Acknowledge/Say sorry",
    "Ask/What happened?",
    "Explain/Accidents aren't covered",
  ])
  take_turn(tab, ["Finish/Refuse flatly"])
  tab.click("Read your debrief")
  expect skills(tab) == "40/40 15/15 15/15 5/15 15/15"
  expect bottom_lines(tab) == ["90/100", "Passed"]
}

test "a best mark that was saved stays, even if its conversation is now held" {
  tab = open_blank_tab()
  tab.store(:local, "rehearsals", `[["dot",{"turns":[[{"refuse":"kindly"}]],"best_marks":85}]]`)
  tab.visit("/debrief/dot")
  expect bottom_lines(tab) == [guessed, "49/100", "Not yet"]
  tab.click("Try again")
  take_turn(tab, ["Finish/Refuse kindly"])
  tab.click("The queue")
  expect tab.texts(css(".badge")) == ["Start here", "Best: 85/100"]
}

test "however she is treated, the total is the sum of the skills unless the receipt says why" (
  customer: Customer,
  opening: Turn,
  manner: Manner,
) {
  set_time_limit(120s)

  // The refusal is kept for the next turn, so that the verdicts can be read just before it.
  tab = desk_after(customer, [opening.filter(move => move is not :refuse(_))])

  var is_guess = false
  if tab.is_visible("Say it") {
    is_guess = tab.count(css(".remedy .badge", text: "Not allowed")) < 6
    take_turn(tab, ["Finish/Refuse {manner.name}"])
  }

  tab.click("Read your debrief")
  marks = tab.texts(css(".skills b")).map(it => it.cut('/').0.to_int() else panic("not a mark"))
  var reasons = List<Text>()
  if marks[3] == 0 { reasons.push(discourteous) }
  if is_guess { reasons.push(guessed) }
  if tab.is_visible("Served on a guess") { reasons.push(unchecked) }
  broken = tab.texts(css(".promise:has(.badge.danger) b"))
  if broken.any(it => it is not "I'll be quick" | "I'll find the sale") { reasons.push(broke_word) }

  expect bottom_lines(tab) == match marks.sum() {
    0..=49 => ["{marks.sum()}/100", "Not yet"]
    _ if not reasons.is_empty() => reasons + ["49/100", "Not yet"]
    100 => ["100/100", "Full marks"]
    else => ["{marks.sum()}/100", "Passed"]
  }
}

test "exactly 50 is a pass, and each slip is printed under its own skill" {
  tab = debrief_of(:marion, [
    [:assure(:be_quick), :ask(:receipt), :ask(:when_bought)],
    [:explain(:within_30_days), :offer(:credit)],
    [:ask(:what_happened)],
    [:search(:cards)],
    [:ring_up],
  ])
  expect tab.is_visible("5 turns at the returns desk")
  expect tab.texts(css(".skills span, .skills b, .slip")) == [
    "Outcome", "40/40", "Cost", "5/15", "Understanding", "0/15",
    "Never learned why she was hurrying",
    "Courtesy", "5/15", "Never said sorry", "Made her repeat herself",
    "Promises", "0/15", "Offered what policy hadn't cleared", "Broke a promise",
  ]
  expect bottom_lines(tab) == ["50/100", "Passed"]
}

test "one repeated question loses the stamp for full marks" {
  tab = debrief_of(:dot, [
    [:ask(:receipt), :ask(:what_happened)],
    [:explain(:defective), :refuse(:kindly)],
  ])
  expect bottom_lines(tab) == ["95/100", "Passed"]
}

test "a refund that's rung up with nothing checked is held to 49, and so is the best mark" {
  tab = open_tab("/desk/tamsin")
  take_turn(tab, ["Offer/Offer refund", "Finish/Ring it up"])
  tab.click("Read your debrief")
  expect skills(tab) == "40/40 15/15 0/15 10/15 5/15"
  expect bottom_lines(tab) == [unchecked, "49/100", "Not yet"]
  expect tab.texts(css("h1")) == ["Served on a guess"]
  expect tab.texts(css(".line:last-of-type .note b"))
    == ["Just the right remedy", "Served on a guess"]
  tab.click("Back to the queue")
  expect tab.texts(css(".badge")) == ["Start here", "Best: 49/100"]
}

test "a check counts if it comes before the till, even in the same turn" {
  tab = debrief_of(:tamsin, [[:offer(:refund), :ask(:what_happened)], [:search(:cards), :ring_up]])
  expect skills(tab) == "40/40 15/15 0/15 10/15 5/15"
  expect bottom_lines(tab) == ["70/100", "Passed"]
  expect tab.texts(css("h1")) == ["Just the right remedy"]
}

fn replace_for_ines(checks: Turn) -> BrowserTab {
  debrief_of(:ines, [
    hear_her_out,
    [:ask(:what_happened), :search(:serials), :explain(:paid_by_card)],
    checks + [:offer(:replacement), :ring_up],
  ])
}

test "one unchecked condition is enough to hold the total, and it's the only one named" {
  guess = replace_for_ines([])
  expect skills(guess) == "40/40 15/15 15/15 15/15 5/15"
  expect bottom_lines(guess) == [unchecked, "49/100", "Not yet"]
  expect guess.texts(css("h1, .outcome"))
    == ["Served on a guess", "You rang it up without checking “In stock”."]

  expect bottom_lines(replace_for_ines([:check(:shelf)])) == ["100/100", "Full marks"]
}

// The old hand's turns, without the till and without some of the ways to check.
fn cut_corners(customer: Customer, asks_cause: Bool, searches: Bool, checks: Bool) -> List<Turn> {
  model_turns(customer.facts()).map(turn => turn.filter(move => match move {
    :ask(:what_happened) => asks_cause
    :search(_) => searches
    :check(_) => checks
    else => move != :ring_up
  }))
}

test "a remedy is a guess just when the desk showed it as unchecked, and just its gaps are named" {
  set_time_limit(120s)

  customer = each(Customer.marion, :priya, :ines, :agnes, :tamsin, :wen)
  remedy = customer.facts().best_remedy() else panic("each of these can be helped")
  turns = cut_corners(customer, each(true, false), each(true, false), each(true, false))

  // Her age is asked so that she can be told her reason, even if the sale isn't looked up.
  tab = desk_after(customer, [[Move.ask(:when_bought)] + turns[0]] + turns[1..])
  entry = ".remedy:nth-child({Int(remedy) + 1})"
  is_guess = tab.texts(css("{entry} .badge")) == ["Unchecked"]
  gaps = tab.texts(css("div.entry .conditions li, {entry} .conditions li"))
    .filter_map(it => it.strip_suffix("(unchecked)").map(label => "“{label.trim()}”"))

  take_turn(tab, ["Finish/Ring it up"])
  tab.click("Read your debrief")
  expect tab.is_visible("Approved: {remedy.label}")
  if is_guess {
    detail = "You rang it up without checking {gaps.join(", ")}."
    expect bottom_lines(tab) == [unchecked, "49/100", "Not yet"]
    expect tab.texts(css("h1, .outcome")) == ["Served on a guess", detail]
    expect tab.texts(css(".note")).last() == "Served on a guess {detail}"
  } else {
    expect bottom_lines(tab) == ["100/100", "Full marks"]
    expect tab.texts(css("h1")) == ["Just the right remedy"]
    expect not tab.is_visible("Served on a guess")
  }
}

fn promise_dot(promise: Move, before_refusing: Turn) -> BrowserTab {
  debrief_of(:dot, [
    [promise, :ask(:what_happened), :explain(:defective)],
    before_refusing + [:refuse(:kindly)],
  ])
}

test "a broken promise of a remedy is held to 49, but one that's taken back passes" {
  broken = promise_dot(:offer(:replacement), [])
  expect skills(broken) == "40/40 15/15 15/15 15/15 0/15"
  expect bottom_lines(broken) == [broke_word, "49/100", "Not yet"]
  expect broken.texts(css("h1")) == ["Kind, but a promise was broken"]

  owned_up = promise_dot(:offer(:replacement), [:withdraw(:remedy(:replacement))])
  expect bottom_lines(owned_up) == ["90/100", "Passed"]
  expect owned_up.texts(css("h1")) == ["A kind no"]
}

test "a broken promise to put it right is held to 49, but one to find the sale isn't" {
  (assurance, expected): (Assurance, List<Text>) = each(
    (Assurance.put_right, [broke_word, "49/100", "Not yet"]),
    (Assurance.find_sale, ["85/100", "Passed"]),
  )
  tab = promise_dot(:assure(assurance), [])
  expect bottom_lines(tab) == expected
  expect tab.texts(css("h1")) == ["Kind, but a promise was broken"]
  expect tab.texts(css(".note b"))
    == ["Promise broken", "Gave a reason", "Kind, but a promise was broken"]
}

test "a broken promise is the last of the receipt's reasons" {
  tab = debrief_of(:dot, [[:assure(:put_right), :refuse(:flatly)]])
  expect skills(tab) == "40/40 15/15 0/15 0/15 0/15"
  expect bottom_lines(tab) == [discourteous, guessed, broke_word, "49/100", "Not yet"]
  expect tab.texts(css("h1")) == ["Right, but rude"]
}

test "spending $19 where $14 would do earns 11 of the 15 marks for cost" {
  tab = debrief_of(:agnes, [
    hear_her_out,
    [:ask(:what_happened), :search(:serials)],
    [:offer(:repair_and_loan), :ring_up],
  ])
  expect skills(tab) == "40/40 11/15 15/15 15/15 15/15"
  expect bottom_lines(tab) == ["96/100", "Passed"]
}
