// Every rude move, repeated question and unchecked offer is marked as one and costs marks, and no
// other move is mistaken for one.
import ../rules/clues { Clue, clue_for }
import ../rules/conversation { Conversation }
import ../rules/marks/skills { marks_for }
import ../rules/marks/slips { times_made }
import ../rules/marks/terms { has_broken_promise, is_marked_rash }
import ../rules/marks/total { total_marks }
import ../rules/policy { Condition, depends_on }
import ../rules/transcript { known_clues }
import ./learning {
  answered_when_asked, learned_when_shown, soothed_when_sorry, was_answered, was_made, was_shown,
}

pub spec fn is_rude(talk: Conversation, at: Int) -> Bool {
  talk.lines.get(at)?.move is some(:snap(_) | :refuse(:flatly))
}

// She said that she had no receipt as she arrived.
pub spec fn is_repeat(talk: Conversation, at: Int) -> Bool {
  talk.lines.get(at)?.move is some(:ask(question))
    and (question == :receipt or was_answered(talk, question, at))
}

// The policy forbids this offer, or no move had yet shown one of the facts that it depends on.
spec fn is_rash(talk: Conversation, at: Int) -> Bool {
  some(:offer(remedy)) = talk.lines.get(at)?.move else return false
  not talk.facts.purchase.allows(remedy)
    or (any condition: Condition {
      depends_on(remedy, condition) and not was_shown(talk, clue_for(condition), at)
    })
}

pub proof fn slips_are_marked(talk: Conversation, at: Size) {
  require at < talk.lines.size

  spec reaction = talk.lines[at].reaction
  claim is_rude(talk, at) == (reaction is :offended(_) | :left(:refused(:flatly)))
  claim is_repeat(talk, at) == (reaction is :repeated(_))
  claim is_rash(talk, at) == is_marked_rash(talk, at)

  if talk.lines[at].move is some(:ask(question)) { answered_when_asked(talk, question, at) }
  prove every clue: Clue {
    known_clues(talk.lines[..at]).has(clue) == was_shown(talk, clue, at)
  } by {
    learned_when_shown(talk, clue, at)
  }
}

pub proof fn slips_cost_marks(talk: Conversation) {
  spec positions = range_list(0, talk.lines.size)
  spec rude = positions.count(at => is_rude(talk, at))
  spec repeats = positions.count(at => is_repeat(talk, at))
  spec rash = positions.count(at => is_rash(talk, at))
  spec said_sorry = was_made(talk, :acknowledge(:apologize), talk.lines.size)
    or was_made(talk, :refuse(:kindly), talk.lines.size)

  claim times_made(talk, :rudeness) == rude
  claim times_made(talk, :repeat) == repeats
  claim times_made(talk, :rash_offer) == rash
  claim times_made(talk, :no_apology) == if said_sorry { 0 } else { 1 }
  claim marks_for(talk, :courtesy)
    == max(0, (if said_sorry { 15 } else { 10 }) - 10 * rude - 5 * repeats)
  claim marks_for(talk, :promises)
    == if has_broken_promise(talk) { 0 } else { max(0, 15 - 10 * rash) }

  slips_are_counted(talk, talk.lines.size)
  soothed_when_sorry(talk, talk.lines.size)
}

proof fn slips_are_counted(talk: Conversation, end: Size) {
  require end <= talk.lines.size

  spec positions = range_list(0, end)
  claim positions.count(at => is_rude(talk, at))
    == talk.lines[..end].count(line => line.reaction is :offended(_) | :left(:refused(:flatly)))
  claim positions.count(at => is_repeat(talk, at))
    == talk.lines[..end].count(line => line.reaction is :repeated(_))
  claim positions.count(at => is_rash(talk, at)) == positions.count(at => is_marked_rash(talk, at))

  if end > 0 {
    slips_are_counted(talk, end - 1)
    slips_are_marked(talk, end - 1)
  }
}

// Whatever the penalties are, nothing else that the trainee does makes up for a slip.
pub proof fn no_slip_is_free(talk: Conversation, at: Size, later: Size) {
  claim if is_rude(talk, at) or is_repeat(talk, at) or is_rash(talk, at) { total_marks(talk) < 100 }
  claim if at < later and is_rude(talk, at) and is_rude(talk, later) { total_marks(talk) < 50 }

  slips_cost_marks(talk)
  none_is_left_out(talk, at, later, talk.lines.size)
}

proof fn none_is_left_out(talk: Conversation, at: Size, later: Size, end: Size) {
  spec rude = range_list(0, end).count(it => is_rude(talk, it))
  claim if at < end and is_rude(talk, at) { rude >= 1 }
  claim if at < later < end and is_rude(talk, at) and is_rude(talk, later) { rude >= 2 }
  claim if at < end and is_repeat(talk, at) {
    range_list(0, end).count(it => is_repeat(talk, it)) >= 1
  }

  claim if at < end and is_rash(talk, at) { range_list(0, end).count(it => is_rash(talk, it)) >= 1 }

  if end > 0 { none_is_left_out(talk, at, later, end - 1) }
}
