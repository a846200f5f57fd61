// What the store paid beyond the cheapest permitted remedy that would have satisfied her. The marks
// for cost, the debrief and the report all take it from here.
import ../conversation { Conversation }
import ../facts { satisfies }
import ../policy { Remedy }

pub fn overspend_on(talk: Conversation) -> Int {
  claim result >= 0
  claim if talk.ending() is not some(:served(_)) { result == 0 }

  // It's the most that any permitted remedy that suits her would have saved.
  claim if talk.ending() is some(:served(given)) {
    (every other: Remedy {
      if would_do(talk, other) { result >= saving(talk, given, other) }
    })
      and (any other: Remedy {
        would_do(talk, other) and result == saving(talk, given, other)
      })
  }

  some(:served(given)) = talk.ending() else return 0
  best =
    talk.facts.best_remedy() else panic("she is only served a remedy that is allowed and suits her")
  talk.facts.purchase.cost(given) - talk.facts.purchase.cost(best)
}

spec fn would_do(talk: Conversation, remedy: Remedy) -> Bool {
  talk.facts.purchase.allows(remedy) and satisfies(remedy, talk.facts.goal)
}

spec fn saving(talk: Conversation, given: Remedy, other: Remedy) -> Int {
  talk.facts.purchase.cost(given) - talk.facts.purchase.cost(other)
}
