// How a customer takes a move, given her facts and all that has been said so far.
import ./clues { finding }
import ./facts { Facts, satisfies }
import ./moves { Assurance, Courtesy, Move, Question, Record }
import ./policy { Condition, Purchase, Remedy, depends_on }
import ./promises { agreed_remedy, is_open }
import ./transcript { Line, Need, Reaction, has_reaction, known_clues }

pub fn react(facts: Facts, lines: [Line], move: Move) -> Reaction {
  match move {
    :ask(question) => answer(lines, question)
    :acknowledge(courtesy) => hear_courtesy(lines, courtesy)
    :search(_) | :check(_) if lines.any(line => line.move == move) => :looked_again
    :search(record) => search(facts.purchase, record)
    :check(check) => :checked(check)
    :explain(condition) => hear_rule(facts.purchase, lines, condition)
    :offer(remedy) => hear_offer(facts, lines, remedy)
    :assure(assurance) => hear_assurance(lines, assurance)
    :withdraw(pledge) => if is_open(lines, pledge) { :let_down(pledge) } else { :puzzled }
    :snap(jab) => :offended(jab)
    :ring_up => ring_up(facts.purchase, lines)
    :refuse(manner) => :left(:refused(manner))
  }
}

// The most pressing of her unmet needs.
pub fn unmet_need(facts: Facts, lines: [Line]) -> Need {
  if agreed_remedy(lines) is not none { return :till }
  if not has_reaction(lines, :soothed(:apologize)) { return :apology }
  if not has_reaction(lines, :soothed(:acknowledge_hurry)) { return :hurry_noticed }
  if is_owed_reason(facts, lines) { :reason } else { :answer }
}

// Whether she can't have what she came in asking for, and hasn't yet been told why.
pub fn is_owed_reason(facts: Facts, lines: [Line]) -> Bool {
  not facts.purchase.allows(facts.asks_for) and not was_told_why_not(facts.asks_for, lines)
}

pub fn was_told_why_not(remedy: Remedy, lines: [Line]) -> Bool {
  Condition.all.any(it => depends_on(remedy, it) and has_reaction(lines, :understood(it)))
}

// She confides her hurry only after an apology, and what she needs only after her hurry.
fn answer(lines: [Line], question: Question) -> Reaction {
  if question == :receipt or has_reaction(lines, :answered(question)) { return :repeated(question) }

  is_ready = match question {
    :why_hurry => has_reaction(lines, :soothed(:apologize))
    :what_needed => has_reaction(lines, :answered(:why_hurry))
    else => true
  }

  if is_ready { :answered(question) } else { :deflected(question) }
}

fn hear_courtesy(lines: [Line], courtesy: Courtesy) -> Reaction {
  if has_reaction(lines, :soothed(courtesy)) { return :heard_before }
  is_guess = courtesy == :acknowledge_hurry and not has_reaction(lines, :answered(:why_hurry))
  if is_guess { :presumed } else { :soothed(courtesy) }
}

fn search(purchase: Purchase, record: Record) -> Reaction {
  if record.lists != purchase.payment { return :wrong_record(record) }
  if purchase.is_on_record { :sale_found } else { :never_sold }
}

fn hear_rule(purchase: Purchase, lines: [Line], condition: Condition) -> Reaction {
  if has_reaction(lines, :understood(condition)) { return :heard_before }
  is_met = finding(purchase, known_clues(lines), condition) else return :unfounded(condition)
  if is_met { :irrelevant(condition) } else { :understood(condition) }
}

fn hear_offer(facts: Facts, lines: [Line], remedy: Remedy) -> Reaction {
  if is_open(lines, :remedy(remedy)) { return :heard_before }
  if not satisfies(remedy, facts.goal) { return :declined(remedy) }
  if remedy != facts.asks_for and is_owed_reason(facts, lines) { return :held_out }
  :promised(:remedy(remedy))
}

fn hear_assurance(lines: [Line], assurance: Assurance) -> Reaction {
  if is_open(lines, :assurance(assurance)) { return :heard_before }
  if assurance == :find_sale and has_reaction(lines, :sale_found) { return :puzzled }
  :promised(:assurance(assurance))
}

fn ring_up(purchase: Purchase, lines: [Line]) -> Reaction {
  remedy = agreed_remedy(lines) else return :puzzled
  :left(if purchase.allows(remedy) { :served(remedy) } else { :blocked(remedy) })
}
