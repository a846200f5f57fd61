// What a trainee who passes can't have done, whatever the marks and the limits on the total are.
import ../rules/clues { clue_for }
import ../rules/conversation { Conversation }
import ../rules/marks { total_marks }
import ../rules/policy { Condition, Remedy, depends_on }
import ./learning { learned_when_shown, was_shown }

// Before the till approved it or turned it down, a move had shown each fact that the remedy needs.
pub proof fn nobody_passes_on_a_lucky_guess(
  talk: Conversation,
  at: Size,
  remedy: Remedy,
  condition: Condition,
) {
  require at < talk.lines.size and depends_on(remedy, condition)

  spec reaction = talk.lines[at].reaction
  spec is_rung_up = reaction == :left(:served(remedy)) or reaction == :left(:blocked(remedy))
  claim if is_rung_up and total_marks(talk) >= 50 { was_shown(talk, clue_for(condition), at) }

  learned_when_shown(talk, clue_for(condition), at)
}
