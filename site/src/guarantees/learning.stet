// A fact counts as learned just when the trainee has made a move that shows it.
import ../rules/clues { Clue }
import ../rules/conversation { Conversation }
import ../rules/moves { Move, Question }
import ../rules/transcript { has_reaction, known_clues }

// This holds at every line, and so for the verdict on each offer and refusal as it was spoken.
pub proof fn learned_when_shown(talk: Conversation, clue: Clue, end: Size) {
  require end <= talk.lines.size
  claim known_clues(talk.lines[..end]).has(clue) == was_shown(talk, clue, end)

  if end > 0 {
    learned_when_shown(talk, clue, end - 1)
    reveals_what_it_shows(talk, clue, end - 1)
  }
}

// The notes, ticks and verdicts at the desk all go by this list, and so do the proofs of secrecy.
pub proof fn desk_knows_what_was_shown(talk: Conversation, clue: Clue) {
  claim talk.known().has(clue) == was_shown(talk, clue, talk.lines.size)

  learned_when_shown(talk, clue, talk.lines.size)
}

pub spec fn was_shown(talk: Conversation, clue: Clue, end: Int) -> Bool {
  any at, line in talk.lines {
    at < end and line.move is some(move) and shows(talk, at, move, clue)
  }
}

pub spec fn shows(talk: Conversation, at: Int, move: Move, clue: Clue) -> Bool {
  purchase = talk.facts.purchase
  is_in_sale = clue == :sale or (purchase.is_on_record and clue is :age | :payment)
  match move {
    :ask(:what_happened) => clue == :cause
    :ask(:when_bought) => clue == :age
    :ask(:how_paid) => clue == :payment
    :ask(:why_hurry) => clue == :hurry and will_answer(talk, :why_hurry, at)
    :ask(:what_needed) => clue == :goal and will_answer(talk, :what_needed, at)
    :search(:cards) => purchase.payment == :card and is_in_sale
    :search(:members) => purchase.payment == :cash and is_in_sale
    :search(:serials) => purchase.payment == :gift and is_in_sale
    :check(:bench) => clue is :cause | :broken_part
    :check(:shelf) => clue == :stock
    else => false
  }
}

// She confides her hurry only after an apology, and what she needs only after her hurry.
spec fn will_answer(talk: Conversation, question: Question, end: Int) -> Bool {
  match question {
    :what_happened | :when_bought | :how_paid => true
    :receipt => false
    :why_hurry => was_made(talk, :acknowledge(:apologize), end)
    :what_needed => any at, line in talk.lines {
      at < end and line.move == :ask(:why_hurry) and was_made(talk, :acknowledge(:apologize), at)
    }
  }
}

pub spec fn was_answered(talk: Conversation, question: Question, end: Int) -> Bool {
  any at, line in talk.lines {
    at < end and line.move == :ask(question) and will_answer(talk, question, at)
  }
}

pub spec fn was_made(talk: Conversation, move: Move, end: Int) -> Bool {
  any at, line in talk.lines { at < end and line.move == move }
}

// A move that's made a second time reveals nothing, but then its fact is already known.
proof fn reveals_what_it_shows(talk: Conversation, clue: Clue, at: Size) {
  require at < talk.lines.size
  decreases at

  spec is_shown = talk.lines[at].move is some(move) and shows(talk, at, move, clue)
  claim if talk.lines[at].reaction.reveals(clue) { is_shown }
  claim if is_shown {
    talk.lines[at].reaction.reveals(clue) or known_clues(talk.lines[..at]).has(clue)
  }

  soothed_when_sorry(talk, at)
  answered_when_asked(talk, :why_hurry, at)

  // A second look-up shows just what the first did.
  move = talk.lines[at].move
  if move is some(:search(_) | :check(_))
      and talk.lines[..at].find_where(line => line.move == move) is some(first) {
    reveals_what_it_shows(talk, clue, first)
  }
}

pub proof fn answered_when_asked(talk: Conversation, question: Question, end: Size) {
  require end <= talk.lines.size
  claim has_reaction(talk.lines[..end], :answered(question)) == was_answered(talk, question, end)

  if end > 0 {
    answered_when_asked(talk, question, end - 1)
    answered_when_asked(talk, :why_hurry, end - 1)
    soothed_when_sorry(talk, end - 1)
  }
}

pub proof fn soothed_when_sorry(talk: Conversation, end: Size) {
  require end <= talk.lines.size
  claim has_reaction(talk.lines[..end], :soothed(:apologize))
    == was_made(talk, :acknowledge(:apologize), end)

  if end > 0 { soothed_when_sorry(talk, end - 1) }
}
