import test_tabs { BrowserTab, css, open_tab, wait }
import ../guarantees/careful { careful_turns }
import ../rules/customers { Customer }
import ../rules/samples { refused }
import ../rules/strangers { Face, deal }
import ./portrait { looks_of }
import ./steps { pick, shift_after, take_turn }

with test_tabs

fn banner(tab: BrowserTab) -> List<Text> { tab.texts(css(".banner > span")) }

fn refuse_and_move_on(tab: BrowserTab) {
  take_turn(tab, ["Finish/Refuse kindly"])
  tab.click("Next customer")
}

test "an address brings its code's six in order, in any browser" {
  (typed, code): (Text, Code) = each(
    ("MONDAY1", "MONDAY1"),
    ("%20monday1%20", "MONDAY1"),
    ("007", "007"),
    ("zzzzzzzzzzzy", "ZZZZZZZZZZZY"),
  )
  tab = open_tab("/shift/{typed}", browser: "fresh")
  for place, stranger in deal(code) {
    story = stranger_script(stranger)
    expect banner(tab) == ["Shift {code}", "Customer {place + 1} of 6"]
    expect tab.texts(css(".nameplate h1, .nameplate p, .bubble")) == [
      stranger.name,
      "{story.kettle} kettle, ${stranger.facts.purchase.price}",
      "{stranger.name}: {story.opening}",
    ]
    expect tab.count(css(".portrait.{stranger.face.name}")) == 1
    expect tab.is_visible("Patience {stranger.facts.patience} of 12")
    take_turn(tab, ["Finish/Refuse kindly"])
    tab.click(if place < 5 { "Next customer" } else { "Read your report" })
    expect tab.is_focused(css("#shift-top"))
  }
}

test "an address with a bad code says so, and starts nothing" {
  tab = open_tab(
    each("/shift", "/shift/", "/shift/MON%20DAY", "/shift/CAF%C3%89", "/shift/ABCDEFGHIJKLM")
  )
  expect tab.texts(css("h1")) == ["That isn't a shift code"] and tab.count(css(".desk")) == 0
  expect tab.stored(:unsent, "shifts") is none
}

test "her last words stay in sight, even after a reload, with no way to try again" {
  (done, button) = each((0, "Next customer"), (5, "Read your report"))
  tab = shift_after("MONDAY1", List.filled(done, refused))
  take_turn(tab, ["Finish/Refuse flatly"])
  expect tab.is_focused(button)
  tab.reload()
  name = deal("MONDAY1")[done].name
  expect tab.texts(css(".customer")).last() == "{name}: Charming. I'll be writing to your manager."
  expect tab.texts(css("main a, main button")) == [button, "The queue"]
}

test "a reload resumes the shift, and Back doesn't return to anyone" {
  tab = open_tab("/")
  tab.visit("/shift/MONDAY1")
  refuse_and_move_on(tab)
  refuse_and_move_on(tab)
  take_turn(tab, ["Ask/When was it bought?"])
  before = tab.texts(css(".chat p"))
  expect before.has("{deal("MONDAY1")[2].name}: {stranger_script(deal("MONDAY1")[2]).when_bought}")

  tab.reload()
  expect banner(tab)[1] == "Customer 3 of 6" and tab.texts(css(".chat p")) == before
  tab.back()
  expect tab.address() == "/"
  tab.forward()
  expect banner(tab)[1] == "Customer 3 of 6" and tab.texts(css(".chat p")) == before
}

test "a turn that's half built is dropped when another tab moves on" {
  (first, second) = (open_tab("/shift/MONDAY1"), open_tab("/shift/MONDAY1"))
  pick(first, ["Acknowledge/Say sorry"])
  refuse_and_move_on(second)
  wait(1s)
  expect banner(first)[1] == "Customer 2 of 6"
  expect first.texts(css(".drafted, .count, .line")) == ["0 of 3"] and first.is_disabled("Say it")
}

// What's saved once these turns have been said, in a browser of its own.
fn saved_after(steps: fn(BrowserTab)) -> Text? {
  tab = open_tab("/shift/MONDAY1", browser: "other")
  steps(tab)
  tab.stored(:unsent, "shifts")
}

test "so it is if this tab hears of the refusal and the next customer all at once, or not at all" {
  is_heard = each(true, false)
  saved = saved_after(other => refuse_and_move_on(other))
  tab = open_tab("/shift/MONDAY1")
  pick(tab, ["Acknowledge/Say sorry"])
  tab.store(:unsent, "shifts", saved, is_heard: is_heard)
  if not is_heard { tab.click("Say it") }

  expect banner(tab)[1] == "Customer 2 of 6"
  expect tab.texts(css(".drafted, .count, .line")) == ["0 of 3"]
  expect tab.stored(:unsent, "shifts") == saved
}

test "“Next customer” in a tab that's behind skips nobody's last words" {
  saved = saved_after(other => {
    refuse_and_move_on(other)
    take_turn(other, ["Finish/Refuse kindly"])
  })

  tab = open_tab("/shift/MONDAY1")
  take_turn(tab, ["Finish/Refuse kindly"])
  tab.store(:unsent, "shifts", saved, is_heard: false)
  tab.click("Next customer")
  expect banner(tab)[1] == "Customer 2 of 6" and tab.is_visible("Next customer")
}

test "a tab that's behind adds its turn to the other's, and unsays nothing" {
  saved = saved_after(other => take_turn(other, ["Acknowledge/Say sorry"]))
  tab = open_tab("/shift/MONDAY1")
  tab.store(:unsent, "shifts", saved, is_heard: false)
  take_turn(tab, ["Acknowledge/Thank her"])
  expect tab.texts(css(".trainee")) == [
    "You: I'm sorry. A broken kettle is a real nuisance.",
    "You: Thank you for bearing with me.",
  ]
}

test "if nothing can be saved, leaving the desk still unsays nothing" {
  tab = open_tab("/")
  tab.visit("/shift/MONDAY1")
  tab.set_storage_full(true)
  refuse_and_move_on(tab)
  tab.click("The queue")
  tab.back()
  expect banner(tab)[1] == "Customer 2 of 6"
}

const ask_her_need = [
  "Acknowledge/Say sorry",
  "Ask/Pressed for time?",
  "Ask/What do you need most?",
]

fn her_words(tab: BrowserTab) -> List<Text> { tab.texts(css(".line .customer")) }

test "Carmen says that she still expects a reason, and then asks for just that" {
  tab = open_tab("/shift/41")
  take_turn(tab, ask_her_need)
  expect her_words(tab)[2]
    == "Carmen: Not a replacement, though it's what I asked for. That wouldn't help, and I wasn't thinking. The money. It's all that stands between me and my car. But if I can't have a replacement, I still want a reason."

  take_turn(tab, [
    "Ask/What happened?",
    "Ask/How was it paid for?",
    "Acknowledge/Acknowledge her hurry",
  ])
  expect her_words(tab).last()
    == "Carmen: I'd still like a reason, if I can't have what I asked for."
  take_turn(tab, ["Look up/Search card sales", "Offer/Offer refund", "Finish/Ring it up"])
  expect her_words(tab)[9..] == [
    "Carmen: That might do. But first I want the reason why I can't have a replacement.",
    "Carmen: Sorry, what? You've lost me.",
    "Carmen: If I can't have what I asked for, I want the reason.",
  ]
  expect tab.is_visible("Patience 3 of 12")

  take_turn(tab, ["Look up/Check the stock", "Explain/We have none in stock", "Offer/Offer refund"])
  take_turn(tab, ["Finish/Ring it up"])
  expect tab.texts(css(".screen")).last() == "Approved: Refund"
    and tab.is_visible("Patience 2 of 12")
}

test "Vera says the same of her request, though policy allows it" {
  tab = open_tab("/shift/58")
  take_turn(tab, ask_her_need)
  expect her_words(tab)[2].starts_with(
    "Vera: Not a replacement, though it's what I asked for. That wouldn't help, and I wasn't thinking. "
  )
  expect her_words(tab)[2].ends_with(". But if I can't have a replacement, I still want a reason.")

  take_turn(tab, ["Offer/Offer replacement", "Offer/Offer repair"])
  expect her_words(tab)[4..6]
    == ["Vera: After what I've told you? No, that doesn't help me.", "Vera: Fine. That'll do."]
}

test "every stranger's portrait has its own colors, and none is one of the nine's" {
  everyone = Face.all.map(stranger_looks) + Customer.all.map(looks_of)
  expect Set.of(everyone.map(it => "{it.colors}")).size == everyone.size
}

fn expect_last_words_in_sight(tab: BrowserTab, height: Int) {
  wait(1s)
  (words, chat) =
    (tab.bounding_box(css(".line:last-child .customer")), tab.bounding_box(css(".chat")))
  expect max(chat.y, 0.0) <= words.y
  expect words.y + words.height <= min(chat.y + chat.height, F64(height))
}

test "a long last turn doesn't push her last words out of sight, nor does a double click" {
  set_time_limit(120s)

  (width, height) = each((360, 640), (1280, 600))
  tab = shift_after("53", [careful_turns(deal("53")[0].facts)[..3]])
  tab.resize(width, height)
  pick(tab, ["Explain/A new base won't fix it", "Offer/Offer repair and loan", "Finish/Ring it up"])
  tab.double_click("Say it")
  expect banner(tab)[1] == "Customer 1 of 6"
  expect_last_words_in_sight(tab, height)
  tab.reload()
  expect_last_words_in_sight(tab, height)

  tab.click("Next customer")
  wait(1s)
  expect tab.bounding_box(css(".banner")).y >= 0.0
}
