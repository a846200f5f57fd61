// When the policy allows no remedy, the trainee's own moves are enough to earn full marks.
import ../rules/clues { clue_for }
import ../rules/conversation { Conversation }
import ../rules/facts { Facts }
import ../rules/marks/terms { has_broken_promise }
import ../rules/marks/total { total_marks }
import ../rules/moves { Move }
import ../rules/policy { Condition, Payment }
import ../rules/transcript { has_reaction, known_clues }
import ./learning { learned_when_shown, was_made, was_shown }
import ./slipping { is_repeat, is_rude, slips_are_marked }

// She accepts a rule just when it's explained after a move has shown that it stands in her way.
pub proof fn accepts_a_known_obstacle(talk: Conversation, condition: Condition, end: Size) {
  require end <= talk.lines.size
  claim has_reaction(talk.lines[..end], :understood(condition))
    == was_explained(talk, condition, end)

  if end > 0 {
    accepts_a_known_obstacle(talk, condition, end - 1)
    learned_when_shown(talk, clue_for(condition), end - 1)
  }
}

pub spec fn was_explained(talk: Conversation, condition: Condition, end: Int) -> Bool {
  not talk.facts.purchase.meets(condition)
    and (any at, line in talk.lines {
      at < end and line.move == :explain(condition) and was_shown(talk, clue_for(condition), at)
    })
}

pub proof fn courteous_moves_earn_full_marks(talk: Conversation, reason: Condition) {
  require reason is :on_record | :defective | :within_year
  require was_explained(talk, reason, talk.lines.size)
  require was_made(talk, :refuse(:kindly), talk.lines.size)
  require every at, line in talk.lines {
    not is_rude(talk, at) and not is_repeat(talk, at) and line.move is not some(:offer(_))
  }

  require not has_broken_promise(talk)
  claim total_marks(talk) == 100

  accepts_a_known_obstacle(talk, reason, talk.lines.size)
  prove every at, line in talk.lines { line.reaction is not :offended(_) | :repeated(_) } by {
    slips_are_marked(talk, at)
  }
}

// Those marks are never out of reach, whatever her facts are and however little patience she has.
// These two turns earn them, and each has few enough moves to be built at the desk.
pub fn full_marks_are_in_reach(facts: Facts, reason: Condition) -> Bool {
  require reason.is_essential() and not facts.purchase.meets(reason)
  claim result

  var talk = Conversation(facts)
  talk.take_turn([:acknowledge(:apologize), :acknowledge(:thank)])
  prove talk.lines.size > 0
    and talk.lines[0].reaction == :soothed(:apologize)
    and talk.lines[0].patience >= 2
  prove talk.lines.size > 1
    and talk.lines[1].reaction == :soothed(:thank)
    and talk.lines[1].patience >= 3
  prove talk.lines.size > 2
    and talk.lines[2].reaction is :waiting_for(_)
    and talk.lines[2].patience >= 2
  prove talk.lines.size == 3
  spec greeted = talk.lines

  inquiry = inquiry_into(reason, facts.purchase.payment)
  talk.take_turn([inquiry, :explain(reason), :refuse(:kindly)])
  prove talk.lines[0] == greeted[0] and talk.lines[1] == greeted[1] and talk.lines[2] == greeted[2]
  prove talk.lines.size > 3 and talk.lines[3].move == inquiry
  prove talk.lines[3].patience >= 1 and talk.lines[3].reaction.reveals(clue_for(reason))
  prove talk.lines.size > 4 and talk.lines[4].move == :explain(reason)
  prove talk.lines[..4][3] == talk.lines[3]
  prove known_clues(talk.lines[..4]).has(clue_for(reason))
  prove not has_reaction(talk.lines[..4], :understood(reason))
  prove talk.lines[4].reaction == :understood(reason) and talk.lines[4].patience >= 1
  prove talk.lines.size > 5 and talk.lines[5].move == :refuse(:kindly)
  prove talk.lines.size == 6
  prove every line in talk.lines { line.reaction is not :promised(_) }
  proof courteous_moves_earn_full_marks(talk, reason)
  total_marks(talk) == 100
}

table inquiry_into(reason: Condition, payment: Payment) -> Move {
  :defective   | _     => :ask(:what_happened)
  :within_year | _     => :ask(:when_bought)
  _            | :card => :search(:cards)
  _            | :cash => :search(:members)
  _            | :gift => :search(:serials)
}
