import ../rules/conversation { replay }
import ../rules/customers { Customer }
import ../rules/facts { Facts }
import ../rules/moves { Move, Turn }
import ../rules/policy { Remedy }
import ../rules/samples { hear_her_out }
import ../rules/shift_code { Code }
import ../rules/strangers { deal }
import ./hurries { predicament }
import ./reading { answer_to, says }
import ./replies { exchange }
import ./scripts { script_of }
import ./stranger_scripts { many_strangers, stranger_script }

test "her need disowns her request just when that wouldn't meet it" {
  for stranger in many_strangers() {
    declines =
      replay(stranger.facts, [[:offer(stranger.facts.asks_for)]]).lines[0].reaction is :declined(_)
    need = answer_to(:what_needed, stranger.facts, stranger_script(stranger), 7)
    expect need.contains("I asked for") == declines and wants_reason(need) == declines
  }
}

test "what she says about her request goes by her voice, and not by what policy allows" {
  var said = Map<(Voice, Remedy), Text>(), rulings = Set<(Voice, Bool)>()
  for stranger in many_strangers().filter(it => not satisfies(it.facts.asks_for, it.facts.goal)) {
    (voice, request) = (stranger.voice, stranger.facts.asks_for)
    need = answer_to(:what_needed, stranger.facts, stranger_script(stranger), 7)
    words = need.replace(predicament(stranger.hurry).need, "…")
    expect said.get_or_insert((voice, request), words) == words
    expect words.split_text("…").list().map(part => part.contains(request.phrase)) == [true, true]
    rulings.add((voice, stranger.facts.purchase.allows(request)))
  }

  expect rulings.size == Voice.all.size * 2 and Set.of(said.values()).size == said.size
}

fn last_words_of_carmen(turns: [Turn]) -> List<Text> {
  carmen = deal("41")[0]
  talk = replay(carmen.facts, [hear_her_out] + turns)
  [2, 1].map(back => exchange(talk, stranger_script(carmen), talk.lines.size - back).customer)
}

test "until she has given her need, she stands by her request" {
  expect last_words_of_carmen([[:offer(:refund)]]) == [
    "That might do. But I asked for a replacement, and you haven't told me why I can't have that.",
    "Do I get what I asked for, or not?",
  ]
}

test "if she has had her reason before she gives her need, she doesn't leave you looking for another" {
  said = last_words_of_carmen([[:check(:shelf), :explain(:in_stock), :ask(:what_needed)]])
  expect said[0].ends_with("I still want a reason. And you have given me one.")
  expect said[1] == "I need an answer."
}

fn speaks_of_request(words: Str, facts: Facts) -> Bool {
  says(words, ["asked for", facts.asks_for.phrase])
}

fn wants_reason(words: Str) -> Bool { says(words, ["reason"]) }

// Reads all that she says once she has given her need, and compares it with what she would accept.
fn expect_no_contradiction(facts: Facts, script: Script, turns: [Turn]) {
  talk = replay(facts, turns)
  given = talk.lines.find_where(it => it.reaction == :answered(:what_needed)) else return
  if replay(facts, [[:offer(facts.asks_for)]]).lines[0].reaction is not :declined(_) { return }

  // She would turn down her own request, so she may bring it up only to ask for the reason.
  need = exchange(talk, script, given).customer
  for at in given + 1..talk.lines.size {
    words = exchange(talk, script, at).customer
    is_waiting = talk.lines[at].reaction is :held_out | :waiting_for(:reason)
    expect speaks_of_request(words, facts) == is_waiting
    if is_waiting { expect wants_reason(need) and wants_reason(words) }
    expect not says(words, ["can i have", "do i get", "but i asked for"])
  }
}

test "once she has given her need, she never asks for what she would turn down" (
  number: u16,
  before: List<Move>,
  after: List<Turn>,
) {
  asked: List<Turn> = [hear_her_out + before[..min(before.size, 2)], [:ask(:what_needed)]]
  everyone = deal(Code("{number}")).map(it => (it.facts, stranger_script(it)))
    + Customer.all.map(it => (it.facts(), script_of(it)))
  for (facts, script) in everyone {
    for remedy in Remedy.all {
      expect_no_contradiction(facts, script, asked + [[:offer(remedy)]] + after)
    }
  }
}
