import test_tabs { BrowserTab, css, open_tab, wait }
import ../guarantees/careful { careful_turns }
import ../rules/samples { refused }
import ../rules/strangers { deal }
import ./steps { banner, pick, shift_after, take_turn }

with test_tabs

test "an address brings its code's six in order, in any browser" {
  (typed, code): (Text, Code) = each(
    ("MONDAY1", "MONDAY1"),
    ("%20monday1%20", "MONDAY1"),
    ("007", "007"),
    ("zzzzzzzzzzzy", "ZZZZZZZZZZZY"),
  )
  tab = open_tab("/shift/{typed}", browser: "fresh")
  for place, stranger in deal(code) {
    script = stranger_script(stranger)
    expect banner(tab) == ["Shift {code}", "Customer {place + 1} of 6"]
    expect tab.texts(css(".nameplate h1, .nameplate p, .bubble")) == [
      stranger.name,
      "{script.kettle} kettle, ${stranger.facts.purchase.price}",
      "{stranger.name}: {script.opening}",
    ]
    expect tab.count(css(".portrait.{stranger.face.name}")) == 1
    expect tab.is_visible("Patience {stranger.facts.patience} of 12")
    take_turn(tab, ["Finish/Refuse kindly"])
    tab.click(if place < 5 { "Next customer" } else { "Read your report" })
    expect tab.is_focused(css("#shift-top"))
  }
}

test "an address with a bad code says so, and starts nothing" {
  tab = open_tab(
    each("/shift", "/shift/", "/shift/MON%20DAY", "/shift/CAF%C3%89", "/shift/ABCDEFGHIJKLM")
  )
  expect tab.texts(css("h1")) == ["That isn't a shift code"] and tab.count(css(".desk")) == 0
  expect tab.stored(:unsent, "shifts") is none
}

test "her last words stay in sight, even after a reload, with no way to try again" {
  (done, button) = each((0, "Next customer"), (5, "Read your report"))
  tab = shift_after("MONDAY1", List.filled(done, refused))
  take_turn(tab, ["Finish/Refuse flatly"])
  expect tab.is_focused(button)
  tab.reload()
  name = deal("MONDAY1")[done].name
  expect tab.texts(css(".customer")).last() == "{name}: Charming. I'll be writing to your manager."
  expect tab.texts(css("main a, main button")) == [button, "The queue"]
}

fn expect_last_words_in_sight(tab: BrowserTab, height: Int) {
  wait(1s)
  (words, chat) =
    (tab.bounding_box(css(".line:last-child .customer")), tab.bounding_box(css(".chat")))
  expect max(chat.y, 0.0) <= words.y
  expect words.y + words.height <= min(chat.y + chat.height, F64(height))
}

test "a long last turn doesn't push her last words out of sight, nor does a double click" {
  set_time_limit(120s)

  (width, height) = each((360, 640), (1280, 600))
  tab = shift_after("53", [careful_turns(deal("53")[0].facts)[..3]])
  tab.resize(width, height)
  pick(tab, ["Explain/A new base won't fix it", "Offer/Offer repair and loan", "Finish/Ring it up"])
  tab.double_click("Say it")
  expect banner(tab)[1] == "Customer 1 of 6"
  expect_last_words_in_sight(tab, height)
  tab.reload()
  expect_last_words_in_sight(tab, height)

  tab.click("Next customer")
  wait(1s)
  expect tab.bounding_box(css(".banner")).y >= 0.0
}
