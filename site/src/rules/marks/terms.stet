// The terms that the claims about marks are worded in. None of them is run, and each is written
// apart from the code that it judges, so that one slip can't change both.
import ../clues { clue_for, verdict }
import ../conversation { Conversation }
import ../policy { Condition, Remedy }
import ../promises { ledger }
import ../transcript { known_clues }

// She was told the real reason and refused kindly. Nobody was rude to her, made her repeat herself,
// offered her what she couldn't have or broke a promise.
pub spec fn is_courteous_refusal(talk: Conversation) -> Bool {
  talk.ending() == :refused(:kindly)
    and (any line in talk.lines {
      line.reaction is :understood(:on_record | :defective | :within_year)
    })
    and (every line in talk.lines { line.reaction is not :offended(_) | :repeated(_) })
    and (every line in talk.lines { line.move is not some(:offer(_)) })
    and not has_broken_promise(talk)
}

// When the refusal was spoken, some remedy still showed as "Allowed" or "Unchecked".
pub spec fn spoke_a_guess(talk: Conversation) -> Bool {
  any at, line in talk.lines {
    line.reaction is :left(:refused(_))
      and (any remedy: Remedy {
        verdict(talk.facts.purchase, known_clues(talk.lines[..at]), remedy) is :allowed | :unchecked
      })
  }
}

// She was served a remedy that still showed as "Unchecked" as it was rung up.
pub spec fn rang_up_a_guess(talk: Conversation) -> Bool {
  any at, line in talk.lines {
    line.reaction is :left(:served(remedy))
      and verdict(talk.facts.purchase, known_clues(talk.lines[..at]), remedy) == :unchecked
  }
}

pub spec fn found_grounds(talk: Conversation) -> Bool {
  any condition: Condition {
    condition.is_essential()
      and not talk.facts.purchase.meets(condition)
      and (any line in talk.lines { line.reaction.reveals(clue_for(condition)) })
  }
}

pub spec fn is_marked_rash(talk: Conversation, at: Int) -> Bool {
  0 <= at < talk.lines.size and talk.offer_verdict(at) is some(:forbidden(_) | :unchecked)
}

pub spec fn has_broken_promise(talk: Conversation) -> Bool {
  any promise in ledger(talk.lines) { promise.status == :broken }
}

// Any promise but one to be quick or to find the sale has ended broken.
pub spec fn went_back_on_help(talk: Conversation) -> Bool {
  any promise in ledger(talk.lines) {
    promise.status == :broken and promise.pledge is not :assurance(:be_quick | :find_sale)
  }
}

pub spec fn has_overspent(talk: Conversation) -> Bool {
  talk.ending() is some(:served(given))
    and talk.facts.best_remedy() is some(best)
    and talk.facts.purchase.cost(given) > talk.facts.purchase.cost(best)
}

pub spec fn is_share_of_cost(talk: Conversation, marks: Int) -> Bool {
  some(:served(given)) = talk.ending() else return false
  best = talk.facts.best_remedy() else return false
  (paid, cheapest) = (talk.facts.purchase.cost(given), talk.facts.purchase.cost(best))
  marks * paid <= 15 * cheapest < (marks + 1) * paid
}
