import sim { always }
import test_tabs { BoundingBox, BrowserTab, css, open_tab, role, wait }
import ./steps { desk_after, move_by_keys, pick, save_turns, shift_after, take_turn }

with test_tabs

test "a verdict stays inside its button on a phone" {
  tab = open_tab("/desk/priya")
  tab.resize(360, 740)
  take_turn(tab, ["Ask/When was it bought?"])
  tab.click(role(:tab, "Offer"))
  expect tab.has_text("Offer replacement", "Not allowed")
  expect not tab.overflows_horizontally("Offer replacement")
}

fn is_inside(inner: BoundingBox, outer: BoundingBox) -> Bool {
  outer.x <= inner.x
    and inner.x + inner.width <= outer.x + outer.width
    and outer.y <= inner.y
    and inner.y + inner.height <= outer.y + outer.height
}

fn offers_fit(tab: BrowserTab) -> Bool {
  buttons = tab.bounding_boxes(css(".choice:has(.badge)"))
  for at, badge in tab.bounding_boxes(css(".choice .badge")) {
    if not is_inside(badge, buttons[at]) { return false }
  }

  not tab.overflows_horizontally(css(".choice"))
}

// The buttons get narrow again each time that a wider window makes room for another column.
test "every offer's name and verdict lie inside its button, from 360 pixels up" {
  set_time_limit(120s)

  (customer, ruling) =
    each(("beatrix", "Not allowed"), ("ines", "Unchecked"), ("tamsin", "Allowed"))
  tab = open_tab("/desk/{customer}")
  take_turn(tab, ["Acknowledge/Say sorry", "Offer/Promise to put it right", "Ask/What happened?"])
  take_turn(tab, [
    "Look up/Search card sales",
    "Look up/Check the stock",
    "Offer/Offer replacement",
  ])
  expect tab.texts(css(".choice .badge"))[1..] == [ruling; 5]

  var spills_at = List<Int>()
  for width in 360..=1440 by 20 {
    tab.resize(width, 800)
    if not offers_fit(tab) { spills_at.push(width) }
  }

  expect spills_at == []
}

fn choices_under(tab: BrowserTab, group: Str) -> List<Text> {
  tab.click(role(:tab, group))
  tab.texts(css(".choice .name, .choice:not(:has(.name))"))
}

// The proofs are about any moves, so they can't tell if one is missing from the desk.
test "every move can be chosen, under its own tab" {
  tab = open_tab("/desk/marion")
  expect choices_under(tab, "Ask") == [
    "What happened?",
    "When was it bought?",
    "How was it paid for?",
    "Got the receipt?",
    "Pressed for time?",
    "What do you need most?",
    "What did you do to it?",
  ]
  expect choices_under(tab, "Acknowledge")
    == ["Say sorry", "Thank her", "Acknowledge her hurry", "Ask her to calm down"]
  expect choices_under(tab, "Look up") == [
    "Search card sales",
    "Search members' cash sales",
    "Search gift sales",
    "Test the kettle",
    "Check the stock",
  ]
  expect choices_under(tab, "Explain") == [
    "We need a record of the sale",
    "Accidents aren't covered",
    "Cover ends after a year",
    "Swaps and credit end at 90 days",
    "Refunds end at 30 days",
    "Refunds go to her own card",
    "We have none in stock",
    "A new base won't fix it",
    "Receipts should be kept",
  ]
  expect choices_under(tab, "Offer") == [
    "Spare base",
    "Repair",
    "Repair and loan",
    "Replacement",
    "Store credit",
    "Refund",
    "Promise to be quick",
    "Promise to find the sale",
    "Promise to put it right",
  ]
  expect choices_under(tab, "Finish") == ["Ring it up", "Refuse kindly", "Refuse flatly"]
}

// A control's name, and then its description.
fn read_out(tab: BrowserTab, target: Str) -> Text {
  name = tab.name_of(target)
  id = tab.attribute(target, "aria-describedby") else return name
  "{name}, {tab.texts(css("#{id}")).join(" ")}"
}

fn offers_read_out(tab: BrowserTab) -> List<Text> {
  tab.click(role(:tab, "Offer"))
  List.filled_by(6, at => read_out(tab, css(".choice:nth-child({at + 1})")))
}

test "each offer's button gives a screen reader its verdict" {
  tab = open_tab("/desk/priya")
  take_turn(tab, ["Ask/When was it bought?"])
  expect offers_read_out(tab) == [
    "Offer spare base, Unchecked",
    "Offer repair, Unchecked",
    "Offer repair and loan, Unchecked",
    "Offer replacement, Not allowed",
    "Offer store credit, Not allowed",
    "Offer refund, Not allowed",
  ]
  take_turn(tab, ["Ask/What happened?", "Look up/Search members' cash sales"])
  expect offers_read_out(tab)[..3]
    == ["Offer spare base, Unchecked", "Offer repair, Allowed", "Offer repair and loan, Allowed"]
}

// A label takes the place of all that's in a control, so anything else that has one must be an
// icon.
fn expect_all_read_out(tab: BrowserTab) {
  for at, shown in tab.texts(css(".choice")) {
    choice = css(".choice:nth-child({at + 1})")
    parts = tab.texts(css(".choice:nth-child({at + 1}) > *"))
    heard = read_out(tab, choice).lower_ascii()
    expect (if parts.is_empty() { [shown] } else { parts }).all(
      it => heard.contains(it.lower_ascii())
    )
  }

  labeled = css(":is(a, button):is([aria-label], [aria-labelledby]):not(.choice)")
  expect tab.texts(labeled).all(it => it == "")
}

test "no control on any screen shows words that a screen reader isn't given" {
  set_time_limit(120s)

  tab = desk_after(:marion, [[:search(:cards), :check(:bench), :assure(:put_right)]])
  pick(tab, ["Ask/What happened?", "Finish/Refuse kindly"])
  for group in Group.all {
    tab.click(role(:tab, group.label))
    expect_all_read_out(tab)
  }

  for step in ["Say it", "Read your debrief", "Back to the queue", "How it works"] {
    tab.click(step)
    expect_all_read_out(tab)
  }

  expect_all_read_out(shift_after("7", List.filled(6, [[:refuse(:kindly)]])))
}

test "just the chosen moves look pressed" {
  tab = open_tab("/desk/marion")
  tab.click("Pressed for time?")
  expect tab.texts(css(".choice[aria-pressed=true]")) == ["Pressed for time?"]
}

test "on a phone, the button that removes a long move doesn't lie on “Say it”" {
  tab = open_tab("/desk/marion")
  tab.resize(360, 740)
  pick(tab, ["Explain/Swaps and credit end at 90 days"])
  remove = tab.bounding_box("Remove Swaps and credit end at 90 days")
  expect not remove.overlaps(tab.bounding_box("Say it"))
}

// These promises have the longest names to take back, and each width is the narrowest of a layout.
test "whichever move is chosen, it stays clear of the count and of “Say it”" {
  set_time_limit(120s)

  tab = desk_after(:agnes, [[:assure(:put_right), :assure(:find_sale), :offer(:repair_and_loan)]])
  tab.resize(each(360, 481, 1088), 740)

  var spills = List<Text>()
  for group in Group.all {
    tab.click(role(:tab, group.label))
    for at, name in tab.texts(css(".choice")) {
      choice = css(".choice:nth-child({at + 1})")
      tab.click(choice)
      if not is_inside(tab.bounding_box(css(".draft li")), tab.bounding_box(css(".draft"))) {
        spills.push(name)
      }

      tab.click(choice)
    }
  }

  expect spills == []
}

// Whether the turn would take back something that the page doesn't list as open.
fn is_stale(tab: BrowserTab, move: Str) -> Bool {
  promised = move.strip_prefix("Take back ") else return false
  not tab.texts(css(".promise:has(.badge.primary) b")).any(name => "“{name}”" == promised)
}

test "however another tab closes a promise, just its “Take back” leaves the turn, and for good" {
  set_time_limit(120s)

  promises: Turn = [:assure(:be_quick), :assure(:find_sale), :offer(:refund)]
  (elsewhere, closed): (List<Turn>, List<Text>) = each(
    ([promises, [:ask(:how_paid)]], []),
    ([promises, [:withdraw(:remedy(:refund))]], ["Refund"]),
    ([promises, [:ask(:when_bought), :explain(:within_30_days), :offer(:credit)]], ["Refund"]),
    ([promises, [:search(:cards)]], ["I'll find the sale"]),
    (
      [promises, [:ask(:how_paid)], [:ask(:when_bought)], [:ask(:what_happened)]],
      ["I'll be quick"],
    ),
    ([], ["Refund", "I'll find the sale", "I'll be quick"]),
  )
  names: List<Text> = ["Refund", "I'll be quick", "I'll find the sale"]
  tab = desk_after(:marion, [promises])
  for name in names { pick(tab, ["Offer/Take back “{name}”"]) }

  always(
    () => not tab.texts(css(".drafted")).any(move => is_stale(tab, move)),
    () => {
      save_turns(tab, :marion, elsewhere)
      wait(1s)
    },
  )

  left = names.filter(name => not closed.has(name)).map(name => "Take back “{name}”")
  expect tab.texts(css(".drafted, .count")) == left + ["{left.size} of 3"]
  expect tab.is_disabled("Say it") == left.is_empty()

  save_turns(tab, :marion, [promises])
  wait(1s)
  expect tab.texts(css(".drafted")) == left
}

fn announced(tab: BrowserTab) -> List<Text> {
  tab.texts(css(".draft [aria-live]")).filter(it => it != "")
}

test "a finish stays last, and neither move is announced in the other's place" {
  tab = open_tab("/desk/wen")
  pick(tab, ["Acknowledge/Say sorry", "Finish/Refuse kindly"])
  move_by_keys(tab, "Refuse kindly", -1)
  expect tab.texts(css(".drafted")) == ["Say sorry", "Refuse kindly"]
  expect announced(tab) == ["Dropped Refuse kindly, 2 of 2 in Your turn. A finish stays last."]
  move_by_keys(tab, "Say sorry", 1)
  expect tab.texts(css(".drafted")) == ["Say sorry", "Refuse kindly"]
  expect announced(tab) == ["Dropped Say sorry, 1 of 2 in Your turn. A finish stays last."]

  tab.click("Remove Say sorry")
  pick(tab, ["Acknowledge/Thank her", "Acknowledge/Say sorry"])
  move_by_keys(tab, "Say sorry", -1)
  expect tab.texts(css(".drafted")) == ["Say sorry", "Thank her", "Refuse kindly"]
  expect announced(tab) == ["Dropped Say sorry, 1 of 3 in Your turn."]
}

type Way = keys | taps | drag

test "wherever a move is dropped, and however, it's announced where it is, and keeps the focus" {
  set_time_limit(120s)

  (way, last) = each(
    (Way.keys, "Finish/Ring it up"),
    (Way.keys, "Ask/What happened?"),
    (Way.taps, "Finish/Refuse kindly"),
    (Way.drag, "Finish/Refuse flatly"),
  )
  tab = open_tab("/desk/wen")
  pick(tab, ["Acknowledge/Say sorry", "Look up/Search members' cash sales", last])
  for from in 0..3 {
    for to in [0, 1, 2].filter(it => it != from) {
      before = tab.texts(css(".drafted"))
      (move, target) = (before[from], css(".drafted", text: before[to]))
      match way {
        :keys => move_by_keys(tab, move, to - from)
        :taps => {
          tab.click("Move {move}")
          tab.click(target)
        }
        :drag => tab.drag("Move {move}", target)
      }

      wait(1s)
      after = tab.texts(css(".drafted"))
      place = after.find(move) else panic("the move has gone")
      expect announced(tab).size == 1
      expect announced(tab)[0].starts_with("Dropped {move}, {place + 1} of 3 in Your turn.")
      expect if last.starts_with("Finish") { after[2] == before[2] } else { place == to }
      if way != :drag { expect tab.is_focused("Move {move}") }
    }
  }
}
