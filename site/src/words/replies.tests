import ../rules/conversation { replay }
import ../rules/customers { Customer }
import ../rules/facts { Facts }
import ../rules/model_answer { model_turns }
import ../rules/moves { Jab, Move, Record, Turn }
import ../rules/samples { hear_her_out, talk_with }
import ./scripts

fn exchanges(customer: Customer, turns: [Turn]) -> List<Exchange> {
  talk = talk_with(customer, turns)
  List.filled_by(talk.lines.size, at => exchange(talk, scripts.script_of(customer), at))
}

test "the same fact is given more curtly when she is fuming" {
  expect exchanges(:marion, [[:ask(:when_bought)]])[0].customer
    == "On my birthday, so that's 47 days ago."
  rude: Turn = [:snap(:accuse), :snap(:calm_down), :ask(:when_bought)]
  expect exchanges(:marion, [rude])[2].customer == "47 days ago. Next question."
}

test "guessing at her hurry doesn't give it away" {
  expect exchanges(:marion, [[:acknowledge(:acknowledge_hurry), :acknowledge(:apologize)]])
    .all(it => not "{it.trainee} {it.aside} {it.customer}".contains("dad"))
}

test "she responds to everything, and later turns never reword it" (
  customer: Customer,
  turns: List<Turn>,
  more: List<Turn>,
) {
  whole = exchanges(customer, turns + more)
  expect whole.all(it => it.customer != "" or it.aside != "")
  expect whole.starts_with(exchanges(customer, turns))
}

test "each look-up shows that customer's facts" {
  checks: Turn = [:acknowledge(:apologize), :check(:bench), :check(:shelf), :search(:serials)]
  expect exchanges(:dot, [checks])[1..4].map(it => it.screen)
    == ["Bench test: jug cracked by a fall", "Stock: on the shelf", "No match among gift sales"]
  expect exchanges(:priya, [checks])[1].screen == "Bench test: factory fault in the base"
  expect exchanges(:wen, [checks])[2].screen == "Stock: sold out"
  expect exchanges(:ines, [checks])[3].screen == "Sale found: $70, gift, 25 days ago"
  expect exchanges(:jo, [checks])[3].screen.starts_with("No sale")
}

test "a search of the wrong record doesn't say which is the right one" {
  for customer in Customer.all {
    for record in Record.all.filter(it => it.lists != customer.facts().purchase.payment) {
      said = exchanges(customer, [[:search(record)]])[0]
      expect said.screen == "No match among {record.lists.name} sales"
      expect said.customer == "Well, it wouldn't be in there."
    }
  }
}

test "she doesn't give her hurry away as she leaves" {
  expect exchanges(:tamsin, [[:offer(:refund), :ring_up]]).last()?.customer
    == "That's sorted, then. Thank you."
  expect exchanges(:dot, [[:check(:bench), :explain(:defective), :refuse(:kindly)]])
      .last()?.customer
    == "It isn't what I hoped for, but I see why. Thank you."
}

test "her own farewell is kept for a trainee who has heard why she's hurrying" {
  ask_hurry: Turn = [:acknowledge(:apologize), :ask(:why_hurry)]
  expect exchanges(:tamsin, [ask_hurry, [:offer(:refund), :ring_up]]).last()?.customer
    == "That's the rent covered. I could cry. Thank you."
  expect exchanges(:dot, [ask_hurry, [:check(:bench), :explain(:defective), :refuse(:kindly)]])
      .last()?.customer
    == "Worth a try. I'll own up, then. Thanks for being nice about it."
}

test "talk of her hurry doesn't say what happened to the kettle, or who paid for it" {
  (customer, giveaway) =
    each((Customer.wen, "spark"), (Customer.dot, "drop"), (Customer.agnes, "gave"))
  expect exchanges(customer, [hear_her_out])
    .all(it => not "{it.trainee} {it.customer}".contains(giveaway))
}

test "she doesn't call a trainee civil who told her to calm down" {
  turns: List<Turn> = [
    [:acknowledge(:apologize), :ask(:why_hurry), :snap(:calm_down)],
    [:ask(:when_bought), :explain(:within_year), :refuse(:kindly)],
  ]
  expect exchanges(:beatrix, turns).last()?.customer
    == "I see why. I could have done without the rudeness."
}

test "wherever a jab comes in the old hand's turns, she leaves without thanks or praise" (
  customer: Customer,
  jab: Jab,
  place: u8,
) {
  facts = Facts { ..customer.facts(), patience: 12 }
  var moves: List<Move> = model_turns(facts).flat_map(turn => turn)
  moves.insert(Int(place) % moves.size, :snap(jab))
  talk = replay(facts, [moves])
  expect talk.ending() is some(:served(_) | :refused(:kindly))

  script = scripts.script_of(customer)
  last_words = exchange(talk, script, talk.lines.size - 1).customer
  expect last_words != script.farewell and not last_words.lower_ascii().contains("thank")
}
