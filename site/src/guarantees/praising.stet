// What the page makes of a trainee who has been rude or broken a promise, however politely the
// conversation ends.
import ../rules/conversation { Conversation }
import ../rules/marks { has_broken_promise }
import ../words/annotations { headline }
import ../words/replies { current_mood }
import ./slips { is_rude, slips_are_marked }

pub proof fn rudeness_is_not_forgotten(talk: Conversation, at: Size) {
  require at < talk.lines.size and is_rude(talk, at)
  claim if talk.ending() is some(:refused(manner)) {
    headline(talk, :refused(manner)).tone != :success
  }

  claim if talk.is_over() { current_mood(talk) != :warm }

  slips_are_marked(talk, at)
}

pub proof fn a_broken_promise_is_not_forgotten(talk: Conversation) {
  require has_broken_promise(talk)
  claim if talk.ending() is some(:refused(manner)) {
    headline(talk, :refused(manner)).tone != :success
  }
}
