import test_tabs { css, open_tab }

with test_tabs

test "the queue has nine customers" {
  expect open_tab("/").texts(css(".ticket h2"))
    == ["Marion", "Priya", "Dot", "Inês", "Agnes", "Tamsin", "Jo", "Wen", "Beatrix"]
}

test "an unknown address leads back to the queue" {
  tab = open_tab("/desk/nobody")
  tab.click("Back to the queue")
  expect tab.count(css(".ticket")) == 9
}
