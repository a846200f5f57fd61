// Puts a stranger's script together from her voice, her hurry and her facts.
import ../rules/facts { satisfies }
import ../rules/strangers { Stranger }
import ./hurries { predicament }
import ./scripts { Script }
import ./voices

pub fn stranger_script(stranger: Stranger) -> Script uses nothing {
  (facts, voice, plight) = (stranger.facts, stranger.voice, predicament(stranger.hurry))
  (purchase, request) = (facts.purchase, facts.asks_for.phrase)

  Script {
    name: stranger.name,
    kettle: stranger.kettle.label,
    opening: voices.opening(voice, request),
    what_happened: voices.what_happened(voice, purchase.cause),
    when_bought: voices.when_bought(voice, purchase.days_old),
    how_paid: voices.how_paid(voice, purchase.payment),
    tell: voices.tell(voice),
    hurry: plight.hurry,
    hurry_note: plight.note,
    sympathy: plight.sympathy,
    relief: plight.relief,
    need: if satisfies(facts.asks_for, facts.goal) {
      plight.need
    } else {
      "{voices.second_thought(voice, request)} {plight.need} {voices.still_expects_reason(voice, request)}"
    },
    farewell: if purchase.allows_nothing() { plight.if_refused } else { plight.if_served },
  }
}
