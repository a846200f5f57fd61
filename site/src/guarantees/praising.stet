// What the debrief praises, and what it doesn't however politely the conversation ends.
import ../rules/conversation { Conversation }
import ../rules/marks/terms { has_broken_promise }
import ../rules/policy { Condition, Remedy, depends_on }
import ../words/annotations { headline, notes_on }
import ../words/replies { current_mood }
import ./learning { was_made }
import ./slipping { is_rude, slips_are_marked }

pub proof fn rudeness_is_not_forgotten(talk: Conversation, at: Size) {
  require at < talk.lines.size and is_rude(talk, at)
  claim if talk.ending() is some(:refused(manner)) {
    headline(talk, :refused(manner)).tone != :success
  }

  claim if talk.is_over() { current_mood(talk) != :warm }

  slips_are_marked(talk, at)
}

pub proof fn a_broken_promise_is_not_forgotten(talk: Conversation) {
  require has_broken_promise(talk)
  claim if talk.ending() is some(:refused(manner)) {
    headline(talk, :refused(manner)).tone != :success
  }
}

// A rule that she follows is praised just when it rules out what she asked for, or an offer that
// had already been made.
pub proof fn a_reason_must_bear_on_her_case(talk: Conversation, at: Size, rule: Condition) {
  require at < talk.lines.size and talk.lines[at].reaction == :understood(rule)

  spec is_reason = any remedy: Remedy {
    depends_on(remedy, rule)
      and (remedy == talk.facts.asks_for or was_made(talk, :offer(remedy), at))
  }

  claim notes_on(talk, at).any(note => note.tone == :success) == is_reason
}
