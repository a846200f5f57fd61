import test_tabs { css, open_tab }
import ../rules/customers { Customer }
import ../rules/moves { Move, Record, Turn }
import ./steps { desk_after, save_turns, take_turn }

with test_tabs

test "the notes fill in with just what has been found out" {
  tab = open_tab("/desk/priya")
  expect tab.texts(css(".clues dd")) == ["Replacement", "?", "?", "?", "?", "?", "?", "?", "?"]
  take_turn(tab, ["Acknowledge/Say sorry", "Ask/Pressed for time?", "Look up/Test the kettle"])
  expect tab.texts(css(".known"))
    == ["Failed by itself", "The base", "Baby's bottle is due at noon"]
  take_turn(tab, [
    "Look up/Search members' cash sales",
    "Look up/Check the stock",
    "Ask/What do you need most?",
  ])
  expect tab.texts(css(".known")) == [
    "Failed by itself",
    "200 days",
    "Cash, as a member",
    "On record",
    "The base",
    "On the shelf",
    "Baby's bottle is due at noon",
    "A kettle that boils today",
  ]
}

test "the policy rules on each remedy as the facts come in" {
  tab = open_tab("/desk/marion")
  expect tab.texts(css(".remedy small")) == [6, 14, 19, 36, 48, 60].map(cost => "costs us ${cost}")
  expect tab.count(css(".remedy .badge", text: "Unchecked")) == 6
  take_turn(tab, ["Look up/Search card sales", "Look up/Test the kettle"])
  expect tab.texts(css(".remedy .badge"))
    == ["Not allowed", "Allowed", "Allowed", "Unchecked", "Allowed", "Not allowed"]
  expect tab.texts(css(".conditions .danger"))
    == ["Fault is in the base (no)", "Within 30 days (no)"]
}

test "a forbidden offer is flagged, listed as a promise and can be taken back" {
  tab = open_tab("/desk/marion")
  take_turn(tab, ["Offer/Promise to be quick", "Ask/When was it bought?", "Offer/Offer refund"])
  expect tab.texts(css(".ruling")) == ["Policy: Not allowed"]
  expect tab.texts(css(".promise b")) == ["I'll be quick", "Refund"]
  expect tab.is_visible("Finish by turn 4, or take it back under Offer.")
  take_turn(tab, ["Offer/Take back “Refund”"])
  expect tab.texts(css(".promise .badge")) == ["Open", "Withdrawn"]
  expect not tab.is_visible("Take back “Refund”")
}

test "each offer's button says what the policy makes of it" {
  tab = open_tab("/desk/wen")
  take_turn(tab, [
    "Acknowledge/Say sorry",
    "Ask/What happened?",
    "Look up/Search members' cash sales",
  ])
  tab.click("Offer")
  expect tab.texts(css(".choice .badge"))
    == ["Unchecked", "Allowed", "Allowed", "Unchecked", "Allowed", "Not allowed"]
}

// What there is to find out about each customer, worked out by hand. Her notes are in the panel's
// order, and `unmet` has the conditions that her kettle fails.
data Case { record: Record, unmet: List<Tick>, notes: List<Text> }

fn case_of(customer: Customer) -> Case {
  match customer {
    :marion => Case {
      record: :cards,
      unmet: [:base, :days_30],
      notes: [
        "Failed by itself",
        "47 days",
        "Her card",
        "On record",
        "The jug",
        "On the shelf",
        "Dad leaves hospital at two",
        "A kettle that boils today",
      ],
    }
    :priya => Case {
      record: :members,
      unmet: [:days_90, :days_30, :card],
      notes: [
        "Failed by itself",
        "200 days",
        "Cash, as a member",
        "On record",
        "The base",
        "On the shelf",
        "Baby's bottle is due at noon",
        "A kettle that boils today",
      ],
    }
    :dot => Case {
      record: :cards,
      unmet: [:defect, :base],
      notes: [
        "She dropped it",
        "12 days",
        "Her card",
        "On record",
        "The jug",
        "On the shelf",
        "Flatmates are home at six",
        "A kettle that boils today",
      ],
    }
    :ines => Case {
      record: :serials,
      unmet: [:base, :card],
      notes: [
        "Failed by itself",
        "25 days",
        "It was a gift",
        "On record",
        "The jug",
        "On the shelf",
        "Moving to an island today",
        "No second trip to the store",
      ],
    }
    :agnes => Case {
      record: :serials,
      unmet: [:base, :days_30, :card],
      notes: [
        "Failed by itself",
        "84 days",
        "It was a gift",
        "On record",
        "The jug",
        "On the shelf",
        "The bus to her husband's grave",
        "This very kettle, working",
      ],
    }
    :tamsin => Case {
      record: :cards,
      unmet: [:base],
      notes: [
        "Failed by itself",
        "30 days",
        "Her card",
        "On record",
        "The jug",
        "On the shelf",
        "Rent goes out at five",
        "The money itself",
      ],
    }
    :jo => Case {
      record: :serials,
      unmet: [:sale, :base, :card],
      notes: [
        "Failed by itself",
        "21 days",
        "It was a gift",
        "Never sold here",
        "The jug",
        "On the shelf",
        "Concrete arrives at eleven",
        "A kettle that boils today",
      ],
    }
    :wen => Case {
      record: :members,
      unmet: [:base, :stock, :card],
      notes: [
        "Failed by itself",
        "9 days",
        "Cash, as a member",
        "On record",
        "The jug",
        "Sold out",
        "Due back on the burns ward",
        "Any model but this one",
      ],
    }
    :beatrix => Case {
      record: :cards,
      unmet: [:year, :base, :days_90, :days_30],
      notes: [
        "Failed by itself",
        "380 days",
        "Her card",
        "On record",
        "The jug",
        "On the shelf",
        "Twelve for bridge at three",
        "A kettle that boils today",
      ],
    }
  }
}

// The conditions in the policy panel, each with the clue that settles it.
table Tick | label: Str             | clue: Clue {
  sale     | "Sale on record"       | :sale
  defect   | "Not an accident"      | :cause
  year     | "Within 365 days"      | :age
  base     | "Fault is in the base" | :broken_part
  days_90  | "Within 90 days"       | :age
  stock    | "In stock"             | :stock
  days_30  | "Within 30 days"       | :age
  card     | "Paid by her card"     | :payment
}

const shared_ticks: List<Tick> = [:sale, :defect, :year]

const own_ticks: List<List<Tick>> = [
  [:base],
  [],
  [],
  [:days_90, :stock],
  [:days_90],
  [:days_30, :card],
]

// Each way of finding something out, or of failing to, with the clues that it should teach.
fn inquiries(case: Case) -> List<(Turn, List<Clue>)> {
  sorry = Move.acknowledge(:apologize)
  in_sale: List<Clue> = if case.unmet.has(:sale) { [:sale] } else { [:sale, :age, :payment] }
  wrong_searches = Record.all.filter(it => it != case.record).map(it => Move.search(it))
  [
    ([:ask(:what_happened)], [:cause]),
    ([:ask(:when_bought)], [:age]),
    ([:ask(:how_paid)], [:payment]),
    ([:ask(:why_hurry), :ask(:what_needed), sorry], []),
    ([sorry, :ask(:receipt), :acknowledge(:acknowledge_hurry)], []),
    ([sorry, :ask(:why_hurry)], [:hurry]),
    ([sorry, :ask(:why_hurry), :ask(:what_needed)], [:hurry, :goal]),
    ([sorry] + wrong_searches, []),
    ([:search(case.record)], in_sale),
    ([:check(:bench)], [:cause, :broken_part]),
    ([:check(:shelf)], [:stock]),
    ([sorry, :search(case.record), :check(:bench)], in_sale + [:cause, :broken_part]),
  ]
}

test "for every customer and inquiry, the desk shows what was learned and nothing more" {
  set_time_limit(120s)

  customer = Customer.all[each(0..Customer.all.size)]
  case = case_of(customer)
  tab = open_tab("/desk/{customer.name}")
  tab.click("Offer")
  for (turn, learned) in inquiries(case) {
    save_turns(tab, customer, [turn])
    expect tab.texts(css(".clues dd"))[1..]
      == Clue.all.map(clue => if learned.has(clue) { copy case.notes[Int(clue)] } else { "?" })

    // Tamsin's kettle is just as old as one of the policy's limits.
    screen = tab.screen().replace(Tick.days_30.label, "")
    for clue in Clue.all {
      expect screen.contains(case.notes[Int(clue)]) == learned.has(clue)
    }

    expect tab.texts(css(".conditions li"))
      == (shared_ticks + own_ticks.flat_map(it => it)).map(tick => {
        if not learned.has(tick.clue) { return "{tick.label} (unchecked)" }
        if case.unmet.has(tick) { "{tick.label} (no)" } else { "{tick.label} (yes)" }
      })

    verdicts: List<Text> = own_ticks.map(own => {
      ticks = shared_ticks + own
      if ticks.any(tick => learned.has(tick.clue) and case.unmet.has(tick)) { return "Not allowed" }
      if ticks.all(tick => learned.has(tick.clue)) { "Allowed" } else { "Unchecked" }
    })

    expect tab.texts(css(".remedy .badge")) == verdicts
    expect tab.texts(css(".choice .badge")) == verdicts
    expect tab.texts(css(".remedy .badge.success")) == verdicts.filter(it => it == "Allowed")
  }
}

test "each note and each remedy stands under its own name" {
  tab = open_tab("/desk/jo")
  expect tab.texts(css(".clues dt")) == [
    "Asks for", "Cause", "Age", "Payment", "Sale", "Broken part", "Stock", "Her hurry", "Real need",
  ]
  expect tab.texts(css(".clues dd"))[0] == "Store credit"
  expect tab.texts(css(".remedy b"))
    == ["Spare base", "Repair", "Repair and loan", "Replacement", "Store credit", "Refund"]
}

test "each promise shows its own status, and only an open one says how to keep it" {
  expect open_tab("/desk/marion").is_visible("No promises.")
  expect not desk_after(:marion, [[:assure(:put_right)]]).is_visible("No promises.")

  tab = desk_after(:marion, [
    [:acknowledge(:apologize), :assure(:be_quick)],
    [:assure(:find_sale), :search(:cards)],
    [:offer(:refund), :withdraw(:remedy(:refund))],
    [:assure(:put_right)],
  ])
  expect tab.texts(css(".promise > *")) == [
    "I'll be quick",
    "turn 1",
    "Broken",
    "I'll find the sale",
    "turn 2",
    "Kept",
    "Refund",
    "turn 3",
    "Withdrawn",
    "I'll put it right",
    "turn 4",
    "Open",
    "Get a remedy through the till, or take it back under Offer.",
  ]
  expect tab.texts(css(".promise .danger")) == ["Broken"]
  expect tab.texts(css(".promise .success")) == ["Kept"]
  expect tab.texts(css(".promise .warning")) == ["Withdrawn"]
}
