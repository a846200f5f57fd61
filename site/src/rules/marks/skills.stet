// The marks for each of the five skills.
import ../conversation { Conversation }
import ./overspend { overspend_on }
import ./scheme { Skill, Slip }
import ./slips { times_made }
import ./terms { has_broken_promise, has_overspent, is_courteous_refusal, is_share_of_cost }

pub fn sum_of_skills(talk: Conversation) -> Int { Skill.all.sum(skill => marks_for(talk, skill)) }

pub fn marks_for(talk: Conversation, skill: Skill) -> Int {
  claim 0 <= result <= skill.available
  claim if talk.facts.purchase.allows_nothing() and is_courteous_refusal(talk) {
    result == skill.available
  }

  claim if skill == :promises and has_broken_promise(talk) { result == 0 }

  // The wrong outcome earns nothing for itself or for cost. The right one earns all of both, except
  // that an overspend earns 15 times the cheapest cost over the cost paid, rounded down.
  spec is_right = talk.ending() is some(:served(_))
    or (talk.ending() is some(:refused(_)) and talk.facts.purchase.allows_nothing())
  claim if skill == :outcome {
    result == if is_right { 40 } else { 0 }
  }

  claim if skill == :cost and not has_overspent(talk) {
    result == if is_right { 15 } else { 0 }
  }

  claim if skill == :cost and has_overspent(talk) { is_share_of_cost(talk, result) }

  claim if skill == :courtesy {
    result == max(
      0,
      15
        - 10 * times_made(talk, :rudeness)
        - 5 * times_made(talk, :repeat)
        - 5 * times_made(talk, :no_apology),
    )
  }

  claim if skill == :promises and not has_broken_promise(talk) {
    result == max(0, 15 - 10 * times_made(talk, :rash_offer))
  }

  match skill {
    :outcome => if is_right_outcome(talk) { 40 } else { 0 }
    :cost => cost_marks(talk)
    else => max(0, skill.available - Slip.all.sum(slip => marks_lost(talk, slip, skill)))
  }
}

fn is_right_outcome(talk: Conversation) -> Bool {
  match talk.ending() {
    some(:served(_)) => true
    some(:refused(_)) => talk.facts.purchase.allows_nothing()
    else => false
  }
}

// A remedy that costs twice as much as the best one earns half the marks.
fn cost_marks(talk: Conversation) -> Int {
  claim 0 <= result <= 15
  claim if has_overspent(talk) { result < 15 }

  if not is_right_outcome(talk) { return 0 }
  some(:served(given)) = talk.ending() else return 15
  (paid, excess) = (talk.facts.purchase.cost(given), overspend_on(talk))
  if excess == 0 { 15 } else { 15 * (paid - excess) / paid }
}

fn marks_lost(talk: Conversation, slip: Slip, skill: Skill) -> Int {
  if slip.skill == skill { slip.penalty * times_made(talk, slip) } else { 0 }
}
