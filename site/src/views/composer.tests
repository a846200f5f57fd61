import test_tabs { css, open_tab, role }
import ./steps { take_turn }

with test_tabs

test "a verdict stays inside its button on a phone" {
  tab = open_tab("/desk/priya")
  tab.resize(360, 740)
  take_turn(tab, ["Ask/When was it bought?"])
  tab.click(role(:tab, "Offer"))
  expect tab.has_text("Offer replacement", "Not allowed")
  expect not tab.overflows_horizontally("Offer replacement")
}
