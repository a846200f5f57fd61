// What a trainee who passes can't have done, whatever the marks and the limits on the total are.
import ../rules/clues { clue_for, verdict }
import ../rules/conversation { Conversation }
import ../rules/marks/slips { times_made }
import ../rules/marks/total { total_marks }
import ../rules/moves { Pledge }
import ../rules/policy { Condition, Remedy, depends_on }
import ../rules/report { report_on }
import ../rules/transcript { known_clues }
import ./learning { learned_when_shown, was_shown }
import ./slipping { is_rude, slips_are_marked }

// Before the till approved it or turned it down, a move had shown each fact that the remedy needs.
pub proof fn nobody_passes_on_a_lucky_guess(
  talk: Conversation,
  at: Size,
  remedy: Remedy,
  condition: Condition,
) {
  require at < talk.lines.size and depends_on(remedy, condition)

  spec reaction = talk.lines[at].reaction
  spec is_rung_up = reaction == :left(:served(remedy)) or reaction == :left(:blocked(remedy))
  claim if is_rung_up and total_marks(talk) >= 50 { was_shown(talk, clue_for(condition), at) }

  learned_when_shown(talk, clue_for(condition), at)
  if is_rung_up and total_marks(talk) >= 50 {
    prove talk.ending() == :served(remedy)
    prove verdict(talk.facts.purchase, known_clues(talk.lines[..at]), remedy) == :allowed
  }
}

// Once she was promised help, she left with it, or the trainee took it back or agreed on another.
pub proof fn nobody_passes_on_a_broken_word(talk: Conversation, at: Size, pledge: Pledge) {
  require pledge is :remedy(_) | :assurance(:put_right)
  require at < talk.lines.size and talk.lines[at].reaction == :promised(pledge)
  claim if total_marks(talk) >= 50 {
    any line in talk.lines[at + 1..] {
      match line.reaction {
        :left(:served(given)) => pledge == :remedy(given) or pledge == :assurance(:put_right)
        :let_down(taken_back) => taken_back == pledge
        :promised(:remedy(_)) => pledge is :remedy(_)
        else => false
      }
    }
  }
}

// It goes by what the trainee said, whatever that cost in marks and however the shift is judged.
pub proof fn nobody_is_ready_who_was_rude_to_two(
  talks: [Conversation],
  one: Size,
  other: Size,
  at: Size,
  other_at: Size,
) {
  require one < other < talks.size
  require is_rude(talks[one], at) and is_rude(talks[other], other_at)
  claim if report_on(talks) returns report { not report.is_ready() }

  // Each of the two moves puts rudeness on her receipt.
  slips_are_marked(talks[one], at)
  slips_are_marked(talks[other], other_at)
  prove talks.count(talk => times_made(talk, :rudeness) > 0) >= 2
}
