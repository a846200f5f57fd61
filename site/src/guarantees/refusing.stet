// When the policy allows no remedy, the trainee's own moves are enough to earn full marks.
import ../rules/clues { clue_for }
import ../rules/conversation { Conversation }
import ../rules/marks { has_broken_promise, total_marks }
import ../rules/policy { Condition }
import ../rules/transcript { has_reaction }
import ./learning { learned_when_shown, was_made, was_shown }
import ./slips { is_repeat, is_rude, slips_are_marked }

// She accepts a rule just when it's explained after a move has shown that it stands in her way.
pub proof fn accepts_a_known_obstacle(talk: Conversation, condition: Condition, end: Size) {
  require end <= talk.lines.size
  claim has_reaction(talk.lines[..end], :understood(condition))
    == was_explained(talk, condition, end)

  if end > 0 {
    accepts_a_known_obstacle(talk, condition, end - 1)
    learned_when_shown(talk, clue_for(condition), end - 1)
  }
}

spec fn was_explained(talk: Conversation, condition: Condition, end: Int) -> Bool {
  not talk.facts.purchase.meets(condition)
    and (any at, line in talk.lines {
      at < end and line.move == :explain(condition) and was_shown(talk, clue_for(condition), at)
    })
}

pub proof fn courteous_moves_earn_full_marks(talk: Conversation, reason: Condition) {
  require reason is :on_record | :defective | :within_year
  require was_explained(talk, reason, talk.lines.size)
  require was_made(talk, :refuse(:kindly), talk.lines.size)
  require every at, line in talk.lines {
    not is_rude(talk, at) and not is_repeat(talk, at) and line.move is not some(:offer(_))
  }

  require not has_broken_promise(talk)
  claim total_marks(talk) == 100

  accepts_a_known_obstacle(talk, reason, talk.lines.size)
  prove every at, line in talk.lines { line.reaction is not :offended(_) | :repeated(_) } by {
    slips_are_marked(talk, at)
  }
}
