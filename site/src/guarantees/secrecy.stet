// What the desk says doesn't depend on a fact that hasn't been learned. Each lemma compares two
// customers who are alike in what has been learned, and who may differ in all the rest.
import ../rules/clues { Clue, clue_for, finding, verdict }
import ../rules/conversation { Conversation }
import ../rules/facts { Facts }
import ../rules/forecast { forecast }
import ../rules/moves { Move }
import ../rules/policy { Condition, Purchase, Remedy }
import ../rules/transcript { has_reaction, known_clues }
import ../words/handbook { noted }
import ../words/replies { exchange }
import ../words/scripts { Script }

// Two purchases that agree on all that is known get the same verdict.
pub proof fn verdict_gives_nothing_away(
  one: Purchase,
  other: Purchase,
  known: [Clue],
  remedy: Remedy,
) {
  require every condition: Condition {
    if known.has(clue_for(condition)) { one.meets(condition) == other.meets(condition) }
  }

  claim verdict(one, known, remedy) == verdict(other, known, remedy)
}

pub proof fn policy_gives_nothing_away(one: Facts, other: Facts, known: [Clue]) {
  require every clue in known { facts_agree(one, other, clue) }
  claim every condition: Condition {
    finding(one.purchase, known, condition) == finding(other.purchase, known, condition)
  }

  claim every remedy: Remedy {
    verdict(one.purchase, known, remedy) == verdict(other.purchase, known, remedy)
  }
}

pub proof fn notes_give_nothing_away(
  one: Conversation,
  other: Conversation,
  script: Script,
  other_script: Script,
) {
  require one.known() == other.known()
  require every clue in one.known() {
    facts_agree(one.facts, other.facts, clue) and scripts_agree(script, other_script, clue)
  }

  claim every clue: Clue { noted(one, script, clue) == noted(other, other_script, clue) }
}

// So trying moves without saying them is no way to find anything out.
pub proof fn forecast_gives_nothing_away(one: Conversation, other: Conversation, moves: [Move]) {
  require one.lines == other.lines and one.facts.patience == other.facts.patience
  require one.facts.asks_for == other.facts.asks_for
  require one.facts.purchase.price == other.facts.purchase.price
  require every clue in one.known() { facts_agree(one.facts, other.facts, clue) }
  claim if forecast(one, moves) returns told and forecast(other, moves) returns other_told {
    told == other_told
  }
}

// How she reacts can be a hint, as when she turns down an offer, and so can her fidgeting. But
// nothing else in a line's wording is, even about what's learned later.
pub proof fn wording_gives_nothing_away(
  one: Conversation,
  other: Conversation,
  script: Script,
  other_script: Script,
  at: Size,
) {
  require at < one.lines.size and one.lines == other.lines
  require one.facts.asks_for == other.facts.asks_for
  require one.facts.purchase.price == other.facts.purchase.price
  require script.name == other_script.name and script.tell == other_script.tell
  require every clue in known_clues(one.lines[..at + 1]) {
    facts_agree(one.facts, other.facts, clue) and scripts_agree(script, other_script, clue)
  }

  // A stranger goes back on her request in her own voice.
  require if known_clues(one.lines[..at + 1]).has(:goal) { script.voice == other_script.voice }
  claim if exchange(one, script, at) returns said
      and exchange(other, other_script, at) returns other_said {
    said == other_said
  }

  sympathy_follows_confiding(one, at + 1)
  line = one.lines[at]
  prove every clue: Clue {
    if line.reaction.reveals(clue) { known_clues(one.lines[..at + 1]).has(clue) }
  }

  prove every clue: Clue {
    if line.reaction.reveals(clue) {
      facts_agree(one.facts, other.facts, clue) and scripts_agree(script, other_script, clue)
    }
  }

  prove if line.move == :acknowledge(:acknowledge_hurry) and line.reaction != :presumed {
    scripts_agree(script, other_script, :hurry)
  }

  prove if line.reaction == :soothed(:acknowledge_hurry) {
    scripts_agree(script, other_script, :hurry)
  }

  if exchange(one, script, at) returns said
      and exchange(other, other_script, at) returns other_said {
    prove said.aside == other_said.aside
    prove said.trainee == other_said.trainee
    prove said.screen == other_said.screen
    prove said.customer == other_said.customer
  }
}

// This doesn't use `clue_for`, so that a condition that's filed under the wrong clue is caught.
spec fn facts_agree(one: Facts, other: Facts, clue: Clue) -> Bool {
  match clue {
    :cause => one.purchase.cause == other.purchase.cause
    :age => one.purchase.days_old == other.purchase.days_old
    :payment => one.purchase.payment == other.purchase.payment
    :sale => one.purchase.is_on_record == other.purchase.is_on_record
    :broken_part => one.purchase.broken_part == other.purchase.broken_part
    :stock => one.purchase.is_in_stock == other.purchase.is_in_stock
    :hurry => true
    :goal => one.goal == other.goal
  }
}

spec fn scripts_agree(one: Script, other: Script, clue: Clue) -> Bool {
  match clue {
    :cause => one.what_happened == other.what_happened
    :age => one.when_bought == other.when_bought
    :payment => one.how_paid == other.how_paid
    :sale | :broken_part | :stock => true
    :hurry => one.hurry == other.hurry
      and one.hurry_note == other.hurry_note
      and one.sympathy == other.sympathy
      and one.relief == other.relief
      and one.farewell == other.farewell
    :goal => one.need == other.need
  }
}

proof fn sympathy_follows_confiding(talk: Conversation, end: Size) {
  require end <= talk.lines.size
  claim if has_reaction(talk.lines[..end], :soothed(:acknowledge_hurry)) {
    known_clues(talk.lines[..end]).has(:hurry)
  }

  if end > 0 { sympathy_follows_confiding(talk, end - 1) }
}
