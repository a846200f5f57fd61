import test_tabs { css, open_tab }
import ./steps { take_turn }

const no_cure = "No, it wouldn't mend it"

test "for any customer, a remedy suits her just when she'd take it and it would work" (
  facts: Facts,
  remedy: Remedy,
) {
  row = row_for(facts, remedy)
  stays_broken = remedy == :spare_base and facts.purchase.broken_part == :jug
  expect row.suitable == match (satisfies(remedy, facts.goal), stays_broken) {
    (true, false) => "Yes"
    (true, true) => no_cure
    (false, _) => "No"
  }

  // The table never contradicts its own star, or the policy.
  if row.is_best { expect row.suitable == "Yes" }
  if row.permitted == "Yes" { expect row.suitable != no_cure }
}

test "a spare base suits only Priya" with test_tabs {
  for (customer, suits_her) in [
    ("marion", no_cure), ("priya", "Yes"), ("dot", no_cure), ("ines", no_cure), ("agnes", no_cure),
    ("tamsin", "No"), ("jo", no_cure), ("wen", "No"), ("beatrix", no_cure),
  ] {
    tab = open_tab("/desk/{customer}")
    take_turn(tab, ["Finish/Refuse kindly"])
    tab.click("Read your debrief")
    cells = tab.texts(css("td"))
    expect cells[0] == if customer == "priya" { "Spare base ★" } else { "Spare base" }
    expect cells[3] == suits_her
    tab.close()
  }
}

test "at the desk, she takes the trainee's word that a spare base will mend it" with test_tabs {
  tab = open_tab("/desk/marion")
  take_turn(tab, [
    "Ask/When was it bought?",
    "Explain/Refunds end at 30 days",
    "Offer/Offer spare base",
  ])
  expect tab.texts(css(".promise b, .promise .badge")) == ["Spare base", "Open"]
}

test "the longest answers can be read without scrolling the table" with test_tabs {
  tab = open_tab("/desk/beatrix")
  take_turn(tab, ["Finish/Refuse kindly"])
  tab.click("Read your debrief")
  for width in [360, 660, 768, 960, 1000, 1280] {
    tab.resize(width, 800)
    (cell, frame) = (tab.bounding_box(css("td", text: no_cure)), tab.bounding_box(css(".remedies")))
    expect cell.x + cell.width <= frame.x + frame.width
  }
}
