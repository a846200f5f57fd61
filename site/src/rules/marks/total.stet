// The total on the receipt, and who can and can't pass.
import ../conversation { Conversation }
import ./holds { holds_on }
import ./scheme { Skill, held_total, pass_mark }
import ./skills { marks_for, sum_of_skills }
import ./terms {
  found_grounds, has_broken_promise, has_overspent, is_courteous_refusal, rang_up_a_guess,
  spoke_a_guess, went_back_on_help,
}

pub fn total_marks(talk: Conversation) -> Int {
  claim 0 <= result <= 100
  claim if talk.facts.purchase.allows_nothing() and is_courteous_refusal(talk) { result == 100 }

  // No amount of charm passes a trainee who sends away someone who could have been helped.
  claim if not talk.facts.purchase.allows_nothing() and talk.ending() is not some(:served(_)) {
    result < pass_mark
  }

  claim if has_broken_promise(talk) or has_overspent(talk) { result < 100 }

  // Nobody passes with no marks for courtesy, on a guess, or by breaking a promise to help. Anyone
  // else gets what they earned.
  spec earned = Skill.all.sum(skill => marks_for(talk, skill))
  spec must_fail = marks_for(talk, :courtesy) == 0
    or spoke_a_guess(talk)
    or rang_up_a_guess(talk)
    or went_back_on_help(talk)
  claim result == if must_fail { min(earned, 49) } else { earned }

  // Whoever passes by refusing had found out something that rules out every remedy.
  claim if result >= pass_mark and talk.ending() is some(:refused(_)) { found_grounds(talk) }

  // The receipt has a reason to give just when the total isn't the sum of the skills.
  claim holds_on(talk).is_empty() == (result == earned)

  if holds_on(talk).is_empty() { sum_of_skills(talk) } else { held_total }
}
