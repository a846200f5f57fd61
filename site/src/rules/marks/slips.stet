// How often each slip was made.
import ../conversation { Conversation }
import ../promises { ledger }
import ../transcript { gave_real_reason, has_reaction }
import ./scheme { Slip }
import ./terms { has_broken_promise, is_courteous_refusal, is_marked_rash }

pub fn times_made(talk: Conversation, slip: Slip) -> Size {
  claim if talk.facts.purchase.allows_nothing() and is_courteous_refusal(talk) { result == 0 }
  claim if slip == :broken_promise and has_broken_promise(talk) { result > 0 }

  lines = talk.lines

  // Her hurry shows which remedy suits her. When there is none, the reason is what she needs.
  can_help = not talk.facts.purchase.allows_nothing()
  has_confided = has_reaction(lines, :answered(:why_hurry))
  match slip {
    :hurry_missed => once_if(can_help and not has_confided)
    :hurry_ignored =>
      once_if(can_help and has_confided and not has_reaction(lines, :soothed(:acknowledge_hurry)))
    :no_reason => once_if(not can_help and not gave_real_reason(talk.lines))
    :no_apology => once_if(not said_sorry(talk))
    :repeat => lines.count(line => line.reaction is :repeated(_))
    :rudeness => lines.count(line => line.reaction is :offended(_) | :left(:refused(:flatly)))
    :rash_offer => count_rash_offers(talk)
    :broken_promise => ledger(lines).count(promise => promise.status == :broken)
  }
}

fn once_if(has_happened: Bool) -> Size {
  if has_happened { 1 } else { 0 }
}

// A kind refusal has an apology in it.
fn said_sorry(talk: Conversation) -> Bool {
  has_reaction(talk.lines, :soothed(:apologize)) or talk.ending() == :refused(:kindly)
}

fn count_rash_offers(talk: Conversation) -> Size {
  claim if (every line in talk.lines { line.move is not some(:offer(_)) }) { result == 0 }
  claim result == range_list(0, talk.lines.size).count(at => is_marked_rash(talk, at))

  var count = 0
  for at in 0..talk.lines.size {
    if talk.offer_verdict(at) is some(:forbidden(_) | :unchecked) { count += 1 }
  }

  count
}
