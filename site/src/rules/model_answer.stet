// How an old hand would serve a customer. It's shown in the debrief.
import ./facts { Facts, satisfies }
import ./moves { Move, Record, Turn }
import ./policy { Condition, Purchase, Remedy }

const greeting: Turn = [:acknowledge(:apologize), :ask(:what_happened), :ask(:why_hurry)]
const sympathy = Move.acknowledge(:acknowledge_hurry)
const thanks = Move.acknowledge(:thank)

pub fn model_turns(facts: Facts) -> List<Turn> {
  if facts.best_remedy() is some(remedy) { return serving(facts, remedy) }

  purchase = facts.purchase
  if purchase.cause == :accident { return refusing([greeting], [sympathy], :defective) }

  reason = if purchase.is_on_record { Condition.within_year } else { Condition.on_record }
  refusing([greeting, [sympathy, :ask(:how_paid)], [search_for(purchase)]], [], reason)
}

fn refusing(inquiry: List<Turn>, lead_in: Turn, reason: Condition) -> List<Turn> {
  inquiry + [lead_in + [:explain(reason)], [thanks, :refuse(:kindly)]]
}

fn serving(facts: Facts, remedy: Remedy) -> List<Turn> {
  purchase = facts.purchase
  obstacle = purchase.obstacle(facts.asks_for)

  // The shelf matters if a replacement is the answer, or would be if there were one.
  restocked = Facts { ..facts, purchase: Purchase { ..purchase, is_in_stock: true } }
  var checks: Turn = [search_for(purchase)]
  if satisfies(:spare_base, facts.goal) or obstacle == :base_failed { checks.push(:check(:bench)) }
  if restocked.best_remedy() == :replacement or obstacle == :in_stock {
    checks.push(:check(:shelf))
  }

  var proposal: Turn = []
  if obstacle is some(reason) { proposal.push(:explain(reason)) }
  proposal.push(:offer(remedy))

  [greeting, [sympathy, :ask(:what_needed), :ask(:how_paid)], checks, proposal, [thanks, :ring_up]]
}

fn search_for(purchase: Purchase) -> Move {
  record = Record.all.first_where(it => it.lists == purchase.payment)
  :search(record else panic("every kind of payment has a record"))
}
