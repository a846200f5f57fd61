import ../rules/conversation { replay }
import ../rules/customers { Customer }
import ../rules/moves { Turn }
import ./scripts

fn exchanges(customer: Customer, turns: [Turn]) -> List<Exchange> {
  talk = replay(customer.facts(), turns)
  List.filled_by(talk.lines.size, at => exchange(talk, scripts.script(customer), at))
}

test "the same fact is given more curtly when she is fuming" {
  expect exchanges(:marion, [[:ask(:when_bought)]])[0].customer
    == "On my birthday, so that's 47 days ago."
  rude: Turn = [:snap(:accuse), :snap(:calm_down), :ask(:when_bought)]
  expect exchanges(:marion, [rude])[2].customer == "47 days ago. Next question."
}

test "guessing at her hurry doesn't give it away" {
  expect exchanges(:marion, [[:acknowledge(:acknowledge_hurry), :acknowledge(:apologize)]])
    .all(it => not "{it.trainee} {it.aside} {it.customer}".contains("dad"))
}

test "she responds to everything, and later turns never reword it" (
  customer: Customer,
  turns: List<Turn>,
  more: List<Turn>,
) {
  whole = exchanges(customer, turns + more)
  expect whole.all(it => it.customer != "" or it.aside != "")
  expect whole.starts_with(exchanges(customer, turns))
}
