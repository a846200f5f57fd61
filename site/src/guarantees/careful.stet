// The careful way: four turns that earn full marks, and go only by what the desk shows.
import ../rules/clues { Clue, finding, verdict }
import ../rules/conversation { replay }
import ../rules/facts { Facts, satisfies }
import ../rules/moves { Move, Turn }
import ../rules/policy { Condition, Payment, Remedy, depends_on }

pub fn careful_turns(facts: Facts) -> List<Turn> {
  inquiry: List<Turn> = [
    [:acknowledge(:apologize), :ask(:why_hurry), :acknowledge(:acknowledge_hurry)],
    [:ask(:what_needed), :ask(:how_paid), :acknowledge(:thank)],
    [search_for(facts.purchase.payment), :check(:bench), :check(:shelf)],
  ]
  inquiry + [last_turn(facts, replay(facts, inquiry).known())]
}

table search_for(payment: Payment) -> Move {
  :card => :search(:cards)
  :cash => :search(:members)
  :gift => :search(:serials)
}

// This reads the policy panel's crosses, verdicts and costs, and the notes on her request and need.
fn last_turn(facts: Facts, known: [Clue]) -> Turn {
  purchase = facts.purchase
  crosses = Condition.all.filter(it => finding(purchase, known, it) == false)
  if crosses.first_where(it => it.is_essential()) is some(reason) {
    return [:explain(reason), :refuse(:kindly)]
  }

  suitable =
    Remedy.all.filter(it => verdict(purchase, known, it) == :allowed and satisfies(it, facts.goal))
  remedy = suitable.min_by(it => purchase.cost(it)) else panic("nothing that's allowed suits her")
  match crosses.first_where(it => depends_on(facts.asks_for, it)) {
    some(reason) => [:explain(reason), :offer(remedy), :ring_up]
    none => [:offer(remedy), :ring_up]
  }
}
