// What keeps the total below a pass, whatever the skills add up to.
import ../clues { finding, verdict }
import ../conversation { Conversation }
import ../policy { Condition, Remedy, depends_on }
import ../promises { ledger }
import ../transcript { known_clues }
import ./scheme { Hold, held_total }
import ./skills { marks_for, sum_of_skills }
import ./terms { found_grounds, rang_up_a_guess, spoke_a_guess }

// Why the total is lower than the sum of the skills. A sum that fails by itself isn't held.
pub fn holds_on(talk: Conversation) -> List<Hold> {
  if sum_of_skills(talk) <= held_total { return [] }

  Hold.all.filter(hold => match hold {
    :no_courtesy => marks_for(talk, :courtesy) == 0
    :guessed_refusal => is_guessed_refusal(talk)
    :guessed_remedy => not left_unchecked(talk).is_empty()
    :broken_word => ledger(talk.lines)
      .any(it => it.status == :broken and it.pledge is :remedy(_) | :assurance(:put_right))
  })
}

pub fn is_guessed_refusal(talk: Conversation) -> Bool {
  claim result == spoke_a_guess(talk)
  claim if talk.ending() is some(:refused(_)) { result == not found_grounds(talk) }

  if talk.ending() is not some(:refused(_)) { return false }

  known = known_clues(talk.lines[..talk.lines.size - 1])
  Remedy.all.any(remedy => verdict(talk.facts.purchase, known, remedy) is not :forbidden(_))
}

// If she was served, the conditions of her remedy that still showed as unchecked at the till.
pub fn left_unchecked(talk: Conversation) -> List<Condition> {
  claim result.is_empty() == not rang_up_a_guess(talk)

  some(:served(remedy)) = talk.ending() else return []
  known = known_clues(talk.lines[..talk.lines.size - 1])
  Condition.all.filter(
    it => depends_on(remedy, it) and finding(talk.facts.purchase, known, it) is none
  )
}
