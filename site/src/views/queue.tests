import test_tabs { css, open_tab }
import ./steps { serve_marion, take_turn }

with test_tabs

test "the queue has nine customers" {
  expect open_tab("/").texts(css(".ticket h2"))
    == ["Marion", "Priya", "Dot", "Inês", "Agnes", "Tamsin", "Jo", "Wen", "Beatrix"]
}

test "a ticket gives her place in the queue and a first impression, and nothing more" {
  tab = open_tab("/")
  expect tab.texts(css(".place")) == List.filled_by(9, at => "No. {at + 1}")
  expect tab.texts(css(".ticket:last-child .about > *"))
    == ["Beatrix", "Has already rung the bell twice."]
}

test "the queue shows who has been served, and who is still waiting" {
  tab = open_tab("/")
  expect tab.texts(css(".badge")) == ["Start here"]
  tab.click("Marion")
  serve_marion(tab, "Offer/Offer store credit")
  tab.visit("/desk/dot")
  take_turn(tab, ["Ask/What happened?"])
  tab.visit("/")
  expect tab.texts(css(".badge")) == ["Best: 90/100", "Still waiting"]
  expect tab.count(css(".badge.success")) == 0
}
