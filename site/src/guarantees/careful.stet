// The careful way: four turns that earn full marks, and go only by what the desk shows.
import ../rules/clues { Clue, clue_for, finding, verdict }
import ../rules/conversation { Conversation }
import ../rules/facts { Facts, satisfies }
import ../rules/marks/scheme { Skill, Slip }
import ../rules/marks/skills { marks_for }
import ../rules/marks/slips { times_made }
import ../rules/marks/terms { has_broken_promise }
import ../rules/marks/total { total_marks }
import ../rules/moves { Move, Turn }
import ../rules/policy { Condition, Payment, Remedy, depends_on }
import ../rules/promises { ledger, agreed_remedy, is_open }
import ../rules/reactions { is_owed_reason, react }
import ../rules/strangers { is_fair }
import ../rules/transcript { Line, Reaction, has_reaction, known_clues }

// The proofs follow the transcript line by line, and these are the places where its four turns
// begin. Each of the first three has a line for each of its moves, and then one for her wait.
const greeting_at = 0  // An apology, asking about her hurry, and acknowledging it.
const questions_at = 4  // Her need, how it was paid for, and thanks.
const look_ups_at = 8  // The record, the bench and the shelf.
const answer_at = 12  // Any reason that she is owed, and then a refusal, or an offer and the till.

// Everyone that a code can bring `is_fair`.
pub fn careful_way(facts: Facts) -> Conversation {
  require is_fair(facts)
  claim result.facts == facts and total_marks(result) == 100

  var talk = Conversation(facts)
  greet(edit talk)
  ask_her(edit talk)
  look_up(edit talk)

  // From here on it reads the policy panel's crosses, verdicts and costs, and her request and need.
  known = talk.known()

  // A repair has only the conditions that every remedy has.
  if first_cross(facts, known, :repair) is some(reason) {
    refuse(edit talk, reason)
    return talk
  }

  serve(edit talk, first_cross(facts, known, facts.asks_for), cheapest_allowed(facts, known))
  talk
}

fn first_cross(facts: Facts, known: [Clue], remedy: Remedy) -> Condition? {
  if verdict(facts.purchase, known, remedy) is :forbidden(reason) { reason } else { none }
}

fn cheapest_allowed(facts: Facts, known: [Clue]) -> Remedy {
  proved require known.has(:goal)
  proved require any remedy: Remedy {
    verdict(facts.purchase, known, remedy) == :allowed and satisfies(remedy, facts.goal)
  }

  Remedy.all
      .filter(it => verdict(facts.purchase, known, it) == :allowed and satisfies(it, facts.goal))
      .min_by(it => facts.purchase.cost(it))
    else panic("one of them suits her")
}

// So far she has only been soothed, questioned and kept waiting.
spec fn is_smooth(lines: [Line]) -> Bool {
  every line in lines {
    line.move is not some(:offer(_))
      and line.reaction is :soothed(_)
        | :answered(_)
        | :waiting_for(_)
        | :sale_found
        | :never_sold
        | :checked(_)
  }
}

spec fn was_greeted(lines: [Line]) -> Bool {
  lines.size >= questions_at
    and lines[greeting_at].reaction == :soothed(:apologize)
    and lines[greeting_at + 1].reaction == :answered(:why_hurry)
    and lines[greeting_at + 2].reaction == :soothed(:acknowledge_hurry)
}

fn greet(edit talk: Conversation) {
  proved require talk.lines.is_empty() and talk.facts.patience >= 4
  claim talk.facts == old talk.facts and was_greeted(talk.lines) and is_smooth(talk.lines)
  claim talk.lines.size == questions_at
    and talk.lines[greeting_at + 3].reaction is :waiting_for(_)
    and talk.patience() >= 7
  claim every line in talk.lines { line.move is not some(:search(_) | :check(_)) }

  talk.take_turn([:acknowledge(:apologize), :ask(:why_hurry), :acknowledge(:acknowledge_hurry)])
  prove went(talk, greeting_at, :acknowledge(:apologize), :soothed(:apologize), patience: 6)
  prove talk.lines[..greeting_at + 1][greeting_at] == talk.lines[greeting_at]
  prove went(talk, greeting_at + 1, :ask(:why_hurry), :answered(:why_hurry), patience: 6)
  prove talk.lines[..greeting_at + 2][greeting_at + 1] == talk.lines[greeting_at + 1]
  prove went(
    talk,
    greeting_at + 2,
    :acknowledge(:acknowledge_hurry),
    :soothed(:acknowledge_hurry),
    patience: 8,
  )
  prove talk.lines[..greeting_at + 3][greeting_at] == talk.lines[greeting_at]
  prove waited(talk, greeting_at + 3, patience: 7)
  prove talk.lines.size == questions_at
}

fn ask_her(edit talk: Conversation) {
  proved require was_greeted(talk.lines) and is_smooth(talk.lines)
  proved require talk.lines.size == questions_at
    and talk.lines[greeting_at + 3].reaction is :waiting_for(_)
    and talk.patience() >= 7
  proved require every line in talk.lines { line.move is not some(:search(_) | :check(_)) }
  claim talk.facts == old talk.facts and was_greeted(talk.lines) and is_smooth(talk.lines)
  claim talk.lines.size == look_ups_at and talk.patience() >= 7
  claim every line in talk.lines { line.move is not some(:search(_) | :check(_)) }
  claim talk.known().has(:goal) and talk.known().has(:payment)

  spec before = talk.lines
  talk.take_turn([:ask(:what_needed), :ask(:how_paid), :acknowledge(:thank)])
  prove every at in 0..questions_at { talk.lines[at] == before[at] }
  prove talk.lines[..questions_at][greeting_at + 1] == talk.lines[greeting_at + 1]
  prove went(talk, questions_at, :ask(:what_needed), :answered(:what_needed), patience: 7)
  prove went(talk, questions_at + 1, :ask(:how_paid), :answered(:how_paid), patience: 7)
  prove went(talk, questions_at + 2, :acknowledge(:thank), :soothed(:thank), patience: 8)
  prove talk.lines[..questions_at + 3][greeting_at] == talk.lines[greeting_at]
  prove waited(talk, questions_at + 3, patience: 7)
  prove talk.lines.size == look_ups_at
}

fn look_up(edit talk: Conversation) {
  proved require talk.known().has(:payment)
  proved require was_greeted(talk.lines) and is_smooth(talk.lines)
  proved require talk.lines.size == look_ups_at and talk.patience() >= 7
  proved require every line in talk.lines { line.move is not some(:search(_) | :check(_)) }
  claim talk.facts == old talk.facts and awaits_answer(talk)
  claim talk.lines.starts_with(old talk.lines)

  spec before = talk.lines
  search = search_for(talk.facts.purchase.payment)
  talk.take_turn([search, :check(:bench), :check(:shelf)])
  prove every at in 0..look_ups_at { talk.lines[at] == before[at] }
  prove went(
    talk,
    look_ups_at,
    search,
    if talk.facts.purchase.is_on_record { :sale_found } else { :never_sold },
    patience: 6,
  )
  prove went(talk, look_ups_at + 1, :check(:bench), :checked(:bench), patience: 5)
  prove went(talk, look_ups_at + 2, :check(:shelf), :checked(:shelf), patience: 4)
  prove talk.lines[..look_ups_at + 3][greeting_at] == talk.lines[greeting_at]
  prove waited(talk, look_ups_at + 3, patience: 3)
  prove talk.lines.size == answer_at
}

table search_for(payment: Payment) -> Move {
  :card => :search(:cards)
  :cash => :search(:members)
  :gift => :search(:serials)
}

// All that the policy turns on has been learned, and she has patience left for an answer.
spec fn awaits_answer(talk: Conversation) -> Bool {
  was_greeted(talk.lines)
    and is_smooth(talk.lines)
    and talk.lines.size == answer_at
    and talk.patience() >= 3
    and known_clues(talk.lines).has(:sale)
    and (every condition: Condition {
      if talk.facts.purchase.is_on_record { known_clues(talk.lines).has(clue_for(condition)) }
    })
}

fn refuse(edit talk: Conversation, reason: Condition) {
  proved require awaits_answer(talk) and reason.is_essential()
  proved require finding(talk.facts.purchase, talk.known(), reason) == false
  claim talk.facts == old talk.facts and total_marks(talk) == 100

  spec before = talk.lines

  // The proof is slow without this step.
  prove react(talk.facts, before, :explain(reason)) == :understood(reason)
  talk.take_turn([:explain(reason), :refuse(:kindly)])
  prove talk.lines[..answer_at] == before
  prove went(talk, answer_at, :explain(reason), :understood(reason), patience: 3)
  prove went(talk, answer_at + 1, :refuse(:kindly), :left(:refused(:kindly)), patience: 3)
  prove talk.lines.size == answer_at + 2
  prove every line in talk.lines { line.reaction is not :promised(_) }
}

fn serve(edit talk: Conversation, reason: Condition?, remedy: Remedy) {
  proved require awaits_answer(talk)
    and talk.facts.purchase.allows(remedy)
    and satisfies(remedy, talk.facts.goal)
  proved require talk.facts.best_remedy() is some(best)
    and talk.facts.purchase.cost(remedy) <= talk.facts.purchase.cost(best)
  proved require match reason {
    some(rule) => depends_on(talk.facts.asks_for, rule) and not talk.facts.purchase.meets(rule)
    none => talk.facts.purchase.allows(talk.facts.asks_for)
  }

  claim talk.facts == old talk.facts and total_marks(talk) == 100

  spec before = talk.lines
  spec at = if reason is none { answer_at } else { answer_at + 1 }
  if reason is some(rule) {
    talk.take_turn([:explain(rule), :offer(remedy), :ring_up])
    prove talk.lines[..answer_at] == before
    prove went(talk, answer_at, :explain(rule), :understood(rule), patience: 3)
    prove talk.lines[..answer_at + 1][answer_at] == talk.lines[answer_at]
    prove not is_owed_reason(talk.facts, talk.lines[..answer_at + 1])
    prove not is_open(talk.lines[..answer_at + 1], :remedy(remedy))
    prove went(talk, answer_at + 1, :offer(remedy), :promised(:remedy(remedy)), patience: 3)
    prove talk.lines.size > answer_at + 2 and talk.lines[answer_at + 2].move == :ring_up
  } else {
    talk.take_turn([:offer(remedy), :ring_up])
    prove talk.lines[..answer_at] == before
    prove not is_open(talk.lines[..answer_at], :remedy(remedy))
    prove went(talk, answer_at, :offer(remedy), :promised(:remedy(remedy)), patience: 3)
    prove talk.lines.size > answer_at + 1 and talk.lines[answer_at + 1].move == :ring_up
  }

  prove talk.lines[..at + 1][at] == talk.lines[at]
  prove is_open(talk.lines[..at + 1], :remedy(remedy))
  prove agreed_remedy(talk.lines[..at + 1]) == remedy
  prove went(talk, at + 1, :ring_up, :left(:served(remedy)), patience: 3)
  prove talk.lines.size == at + 2
  prove every early in 0..answer_at { talk.lines[early] == before[early] }
  prove every early, line in talk.lines {
    early == at or (line.reaction is not :promised(_) and line.move is not some(:offer(_)))
  }

  prove talk.lines[..answer_at] == before
  proof serving_earns_full_marks(talk, at, remedy)
}

// The offer at `at` is the only one, and all had been checked by then.
proof fn serving_earns_full_marks(talk: Conversation, at: Size, remedy: Remedy) {
  require answer_at <= at and talk.lines.size == at + 2 and was_greeted(talk.lines)
  require every condition: Condition {
    known_clues(talk.lines[..answer_at]).has(clue_for(condition))
  }

  require talk.lines[at].move == :offer(remedy)
    and talk.lines[at].reaction == :promised(:remedy(remedy))
  require talk.lines[at + 1].reaction == :left(:served(remedy))
  require every other, line in talk.lines {
    other == at
      or (line.move is not some(:offer(_))
        and line.reaction is not :promised(_) | :repeated(_) | :offended(_))
  }

  require talk.facts.best_remedy() is some(best)
    and talk.facts.purchase.cost(remedy) <= talk.facts.purchase.cost(best)
  claim total_marks(talk) == 100

  stays_known(talk.lines, answer_at, at)
  stays_known(talk.lines, answer_at, at + 1)
  prove talk.offer_verdict(at) == :allowed
  prove not has_broken_promise(talk)
  prove times_made(talk, :rash_offer) == 0
  prove times_made(talk, :broken_promise) == 0
  prove times_made(talk, :rudeness) == 0
  prove times_made(talk, :repeat) == 0
  prove every slip: Slip { times_made(talk, slip) == 0 } by { cases slip }
  prove verdict(talk.facts.purchase, known_clues(talk.lines[..at + 1]), remedy) == :allowed
  prove every skill: Skill { marks_for(talk, skill) == skill.available } by { cases skill }
}

proof fn stays_known(lines: [Line], early: Size, late: Size) {
  require early <= late <= lines.size
  claim every clue in known_clues(lines[..early]) { known_clues(lines[..late]).has(clue) }

  prove every at in 0..early { lines[..late][at] == lines[..early][at] }
}

// This line has this move and reaction, and leaves her at least this much patience.
spec fn went(talk: Conversation, at: Int, move: Move, reaction: Reaction, patience: Int) -> Bool {
  at < talk.lines.size
    and talk.lines[at].move == move
    and talk.lines[at].reaction == reaction
    and talk.lines[at].patience >= patience
}

// At this line she waits for the next turn, with at least this much patience.
spec fn waited(talk: Conversation, at: Int, patience: Int) -> Bool {
  at < talk.lines.size
    and talk.lines[at].move is none
    and talk.lines[at].reaction is :waiting_for(_)
    and talk.lines[at].patience >= patience
}
