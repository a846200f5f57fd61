import test_tabs { BrowserTab, css, open_tab }
import ./steps { take_opening_turn, take_turn }

with test_tabs

const ask_her_need = [
  "Acknowledge/Say sorry",
  "Ask/Pressed for time?",
  "Ask/What do you need most?",
]

fn her_words(tab: BrowserTab) -> List<Text> { tab.texts(css(".line .customer")) }

test "she is curt with a trainee who starts badly, even after an apology" {
  tab = open_tab("/desk/dot")
  take_turn(tab, ["Acknowledge/Ask her to calm down", "Ask/Got the receipt?", "Ask/What happened?"])
  expect her_words(tab) == [
    "Dot: I was calm.",
    "Dot: No. I told you that when I walked in.",
    "Dot: I dropped it. Happy?",
    "Dot: A “sorry” wouldn't hurt.",
  ]

  take_turn(tab, ["Acknowledge/Say sorry", "Ask/Pressed for time?"])
  [apology, hurry, wait] = her_words(tab)[4..] else panic("she has three more lines")
  expect apology == "Dot: Yes. It is." and wait == "Dot: You did hear why I'm in a rush?"
  expect hurry.starts_with("Dot: If you must know: The whole flat")
  expect tab.is_visible("Patience 2 of 12")
}

test "Carmen says that she still expects a reason, and then asks for just that" {
  tab = open_tab("/shift/41")
  take_turn(tab, ask_her_need)
  expect her_words(tab)[2]
    == "Carmen: Not a replacement, though it's what I asked for. That wouldn't help, and I wasn't thinking. The money. It's all that stands between me and my car. But if I can't have a replacement, I still want a reason."

  take_turn(tab, [
    "Ask/What happened?",
    "Ask/How was it paid for?",
    "Acknowledge/Acknowledge her hurry",
  ])
  expect her_words(tab).last()
    == "Carmen: I'd still like a reason, if I can't have what I asked for."
  take_turn(tab, ["Look up/Search card sales", "Offer/Offer refund", "Finish/Ring it up"])
  expect her_words(tab)[9..] == [
    "Carmen: That might do. But first I want the reason why I can't have a replacement.",
    "Carmen: Sorry, what? You've lost me.",
    "Carmen: If I can't have what I asked for, I want the reason.",
  ]
  expect tab.is_visible("Patience 3 of 12")

  take_turn(tab, ["Look up/Check the stock", "Explain/We have none in stock", "Offer/Offer refund"])
  take_turn(tab, ["Finish/Ring it up"])
  expect tab.texts(css(".screen")).last() == "Approved: Refund"
    and tab.is_visible("Patience 2 of 12")
}

test "Vera says the same of her request, though policy allows it" {
  tab = open_tab("/shift/58")
  take_turn(tab, ask_her_need)
  expect her_words(tab)[2].starts_with(
    "Vera: Not a replacement, though it's what I asked for. That wouldn't help, and I wasn't thinking. "
  )
  expect her_words(tab)[2].ends_with(". But if I can't have a replacement, I still want a reason.")

  take_turn(tab, ["Offer/Offer replacement", "Offer/Offer repair"])
  expect her_words(tab)[4..6]
    == ["Vera: After what I've told you? No, that doesn't help me.", "Vera: Fine. That'll do."]
}

test "Renée has had her reason by the time she gives her need, and says so" {
  tab = open_tab("/shift/29")
  take_opening_turn(tab)
  take_turn(tab, [
    "Ask/When was it bought?",
    "Explain/Cover ends after a year",
    "Ask/What do you need most?",
  ])
  [need, wait] = her_words(tab)[6..] else panic("she has two more lines")
  expect need.starts_with("Renée: I asked for a replacement, I know, but it wouldn't help. Sorry.")
  expect need.ends_with(
    "Only, if I can't have a replacement, I'm afraid I do still need a reason. And you have given me one."
  )
  expect wait == "Renée: So where does that leave me?" and tab.is_visible("Patience 9 of 12")
}
