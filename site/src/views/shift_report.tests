import test_tabs { BrowserTab, css, role }
import ../guarantees/careful { careful_turns }
import ../rules/moves { Turn }
import ../rules/samples { hear_her_out, refused }
import ../rules/strangers { deal }
import ../words/stranger_scripts { stranger_script }
import ./steps { shift_after }

with test_tabs

fn rows(tab: BrowserTab) -> List<Text> {
  tab.texts(css("td")).chunks(3).map(row => row.join(" | "))
}

fn figures(tab: BrowserTab) -> Text { tab.texts(css(".figures dt, .figures dd")).join(" ") }
fn habits(tab: BrowserTab) -> List<Text> { tab.texts(css(".habits p, .habits li > *")) }
fn careful(code: Code) -> List<List<Turn>> { deal(code).map(it => careful_turns(it.facts)) }

test "a careful shift is ready for the desk, and each debrief is hers, with no way to retry" {
  tab = shift_after("MONDAY1", careful("MONDAY1"))
  expect tab.texts(css("header.panel p, h1.success"))
    == ["Report on shift MONDAY1", "Ready for the desk"]
  expect rows(tab) == [
    "Zofia | A kind no | 100/100",
    "Lorna | A kind no | 100/100",
    "Yasmin | Just the right remedy | 100/100",
    "Bronwen | Just the right remedy | 100/100",
    "Renée | Just the right remedy | 100/100",
    "Abena | Just the right remedy | 100/100",
  ]
  expect figures(tab)
    == "Average 100/100 Overspend $0 Promises kept 4 Promises withdrawn 0 Promises broken 0"
  expect habits(tab) == ["No habits: no slip or hold is on two or more receipts."]

  for stranger in deal("MONDAY1") {
    tab.click(stranger.name)
    expect tab.is_visible("Debrief: {stranger.name}")
    expect tab.count(css(".portrait.{stranger.face.name}")) == 1
    expect tab.texts(css(".secrets dd"))[1] == stranger_script(stranger).hurry_note
    expect tab.texts(css("main a, main button:not([role=tab], th *)")) == ["Back to the report"]
    tab.click("What an old hand would say")
    expect tab.texts(css(".note b")).any(note => note is "A kind no" | "Just the right remedy")
    expect tab.count(css(".note.danger, .note.warning, .transcript button")) == 0
    tab.click("Back to the report")
  }
}

test "refusing all six is “Not yet” on the average and the totals, and the copy has every figure" {
  tab = shift_after("MONDAY1", List.filled(6, refused))
  expect tab.texts(css("h1.danger, .reason"))
    == ["Not yet", "The average is under 75.", "6 totals are under 50."]
  expect habits(tab) == [
    "Never learned why she was hurrying", "4 receipts",
    "Never gave her the real reason", "2 receipts",
    "refused without checking", "2 receipts",
  ]
  tab.click("Copy report")
  expect tab.texts(role(:status)).has("Copied.") and tab.count(css("textarea")) == 0
  expect tab.copied() == """
    Returns desk report: shift MONDAY1

    Verdict: Not yet
    - The average is under 75.
    - 6 totals are under 50.

    1. Zofia: Kind, but unexplained (49/100)
    2. Lorna: Kind, but unexplained (49/100)
    3. Yasmin: Wrongly refused (30/100)
    4. Bronwen: Wrongly refused (30/100)
    5. Renée: Wrongly refused (30/100)
    6. Abena: Wrongly refused (30/100)

    Average: 36/100
    Overspend: $0
    Promises: 0 kept, 0 withdrawn, 0 broken

    Habits:
    - Never learned why she was hurrying: 4 receipts
    - Never gave her the real reason: 2 receipts
    - refused without checking: 2 receipts
    """
}

test "one flat refusal is “Not yet” for just that reason" {
  (code, average): (Code, Text) = each(("2", "85/100"), ("MONDAY1", "91/100"))
  var turns = careful(code)
  turns[0] = [[:refuse(:flatly)]]
  tab = shift_after(code, turns)
  expect tab.texts(css("h1, .reason")) == ["Not yet", "One total is under 50."]
  expect tab.texts(css(".figures dd"))[0] == average and tab.count(css("td .danger")) == 1
  tab.click("Copy report")
  expect tab.copied()?.ends_with("No habits: no slip or hold is on two or more receipts.") == true
}

test "two lucky guesses are “Not yet” despite the average, and their habits are in order" {
  var turns = careful("MONDAY1")
  turns[2] = [[:offer(:credit), :ring_up]]
  turns[5] = [[:offer(:refund), :ring_up]]
  tab = shift_after("MONDAY1", turns)
  expect rows(tab).filter(it => not it.ends_with("100/100"))
    == ["Yasmin | Served on a guess | 49/100", "Abena | Served on a guess | 49/100"]
  expect tab.texts(css("h1, .reason")) == ["Not yet", "2 totals are under 50."]
  expect tab.texts(css(".figures dd"))[0] == "83/100"
  expect habits(tab) == [
    "Never learned why she was hurrying", "2 receipts",
    "Never said sorry", "2 receipts",
    "Offered what policy hadn't cleared", "2 receipts",
    "served without checking", "2 receipts",
  ]
  tab.click("Yasmin")
  expect tab.title() == "Debrief: Yasmin, shift MONDAY1"
}

// The careful way, except that the first `count` are refused flatly or told to calm down.
fn rude_to(count: Int) -> List<List<Turn>> {
  var shift = careful("MONDAY1")
  for place, edit turns in shift[..count] {
    if turns[3].has(:refuse(:kindly)) {
      turns[3][1] = :refuse(:flatly)
    } else {
      // Abena has no patience to spare for the stock check as well, and her remedy doesn't need it.
      turns[if place == 5 { 2 } else { 1 }][2] = :snap(:calm_down)
    }
  }

  shift
}

test "rudeness to two or more is “Not yet” in the report, its copy and the list of shifts" {
  (count, average, reasons): (Int, Text, List<Text>) = each(
    (1, "98/100", []),
    (2, "96/100", ["Rudeness is on 2 receipts."]),
    (6, "90/100", ["Rudeness is on 6 receipts."]),
  )
  verdict = if count == 1 { "Ready for the desk" } else { "Not yet" }
  tab = shift_after("MONDAY1", rude_to(count))
  expect tab.texts(css("td b"))
    == List.filled_by(6, at => "{if at < count { 90 } else { 100 }}/100")
  expect tab.texts(css(".figures dd"))[0] == average
  expect tab.texts(css("h1, .reason")) == [verdict] + reasons

  tab.click("Copy report")
  copied_reasons = reasons.map(it => "- {it}\n").join("")
  expect tab.copied()?.contains("Verdict: {verdict}\n{copied_reasons}\n1. Zofia") == true
  tab.click("Back to the queue")
  expect tab.texts(css(".begun .badge")) == [verdict]
}

test "rudeness comes after the other reasons" {
  tab = shift_after("MONDAY1", List.filled(6, [[:refuse(:flatly)]]))
  expect tab.texts(css(".figures dd"))[0] == "26/100"
  expect tab.texts(css(".reason"))
    == ["The average is under 75.", "6 totals are under 50.", "Rudeness is on 6 receipts."]
}

// Abena gets $48 where $19 would do, the till turns Imogen down, Vera repeats herself and walks
// out, Greta gets $19 where $14 would do, and the other two are refused.
pub fn mixed_shift() -> BrowserTab {
  shift_after("53", [
    [
      hear_her_out,
      [:search(:serials), :check(:bench), :explain(:base_failed)],
      [:assure(:put_right), :offer(:credit), :ring_up],
    ],
    [[:acknowledge(:apologize), :offer(:refund), :ring_up]],
    [[:ask(:receipt), :ask(:receipt), :ask(:receipt)]],
    [[:assure(:put_right), :withdraw(:assurance(:put_right)), :refuse(:kindly)]],
    [hear_her_out, [:search(:cards), :offer(:repair), :offer(:repair_and_loan)], [:ring_up]],
    [[:assure(:be_quick), :refuse(:kindly)]],
  ])
}

test "the overspend is added up, and three repeats to one customer aren't a habit" {
  tab = mixed_shift()
  expect figures(tab)
    .ends_with("Overspend $34 Promises kept 4 Promises withdrawn 2 Promises broken 1")
  expect not habits(tab).has("Made her repeat herself")
  tab.click("Copy report")
  expect tab.copied()?.contains("Overspend: $34\nPromises: 4 kept, 2 withdrawn, 1 broken\n") == true
  tab.click("Vera")
  expect tab.texts(css(".slip")).has("Made her repeat herself ×3")
}

test "the report agrees with what its six debriefs print" {
  tab = mixed_shift()
  (listed, shown, said_habits) = (rows(tab), tab.texts(css(".figures dd")), habits(tab))

  var sum = 0, badges = List<Text>(), remarks = List<Text>()
  for at, stranger in deal("53") {
    tab.visit("/shift/53/debrief/{at + 1}")
    [headline, total] = tab.texts(css("h1, .total b")) else panic("not a debrief")
    expect listed[at] == "{stranger.name} | {headline} | {total}"
    sum += total.cut('/').0.to_int() else panic("not a total")
    badges += tab.texts(css(".promise .badge"))
    remarks += tab.texts(css(".slip, .hold"))
      .map(it => it.replace("Held to 49: ", "").cut_text(" ×").0)
  }

  expect shown[0] == "{sum / 6}/100"
  expect shown[2..]
    == ["Kept", "Withdrawn", "Broken"].map(it => "{badges.count(badge => badge == it)}")
  expect said_habits == [
    "Never learned why she was hurrying", "2 receipts",
    "Never gave her the real reason", "2 receipts",
    "Offered what policy hadn't cleared", "2 receipts",
  ]
  for remark in remarks {
    expect said_habits.has(remark) == (remarks.count(it => it == remark) >= 2)
  }
}

test "no address shows a mark, a debrief or anyone further down the line before the end" {
  done = each(0, 2, 5)
  tab = shift_after("MONDAY1", List.filled(done, refused))
  for path in [
    "debrief/0", "debrief/1", "debrief/3", "debrief/4", "debrief/6", "debrief/7", "1", "report",
  ] {
    tab.visit("/shift/MONDAY1/{path}")
    seen = "{tab.title()} {tab.screen()}"
    expect deal("MONDAY1").all(it => not seen.contains(it.name)) and not seen.contains("/100")
    expect tab.count(css(".portrait")) == 0
  }

  tab.visit("/shift/MONDAY1/debrief/1")
  tab.click("Finish shift MONDAY1 first")
  expect deal("MONDAY1").map(it => it.name).filter(name => tab.screen().contains(name))
    == [deal("MONDAY1")[done].name]
}
