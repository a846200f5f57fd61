// Puts a stranger's script together from her voice, her hurry and her facts.
import ../rules/strangers { Stranger }
import ./hurries { predicament }
import ./scripts { Script }
import ./voices

pub fn stranger_script(stranger: Stranger) -> Script uses nothing {
  (facts, voice, plight) = (stranger.facts, stranger.voice, predicament(stranger.hurry))
  purchase = facts.purchase

  Script {
    name: stranger.name,
    kettle: stranger.kettle.label,
    opening: voices.opening(voice, facts.asks_for.phrase),
    what_happened: voices.what_happened(voice, purchase.cause),
    when_bought: voices.when_bought(voice, purchase.days_old),
    how_paid: voices.how_paid(voice, purchase.payment),
    tell: voices.tell(voice),
    hurry: plight.hurry,
    hurry_note: plight.note,
    sympathy: plight.sympathy,
    relief: plight.relief,
    need: plight.need,
    voice,
    farewell: if purchase.allows_nothing() { plight.if_refused } else { plight.if_served },
  }
}
