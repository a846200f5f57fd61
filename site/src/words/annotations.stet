// The trainer's notes in the margin of a finished transcript.
import ../rules/conversation { Conversation }
import ../rules/facts { Facts }
import ../rules/marks/holds { is_guessed_refusal, left_unchecked }
import ../rules/marks/overspend { overspend_on }
import ../rules/moves { Manner, Pledge, Question }
import ../rules/policy { Condition, Purchase, Remedy, depends_on }
import ../rules/promises { Promise, ledger, quick_turns }
import ../rules/transcript { Ending, Line, gave_real_reason, has_reaction, was_offended }
import ./handbook { condition_label, why_not }

pub type Tone = success | warning | danger
pub data Note { tone: Tone, title: Text, detail: Text }

fn praise(title: Str, detail: Str) -> Note { Note { tone: :success, title, detail } }
fn tip(title: Str, detail: Str) -> Note { Note { tone: :warning, title, detail } }
fn fault(title: Str, detail: Str) -> Note { Note { tone: :danger, title, detail } }

pub fn notes_on(talk: Conversation, at: Size) -> List<Note> {
  promise = ledger(talk.lines).first_where(it => it.at == at)
  var notes = List<Note>()
  if offer_note(talk, at) is some(note) { notes.push(note) }
  if manner_note(talk, at) is some(note) { notes.push(note) }
  if reaction_note(talk, at) is some(note) { notes.push(note) }
  if guess_note(talk, at) is some(note) { notes.push(note) }
  if promise is some(made) { notes.push(promise_note(talk, made)) }
  notes
}

// What the debrief is headed by.
pub fn headline(talk: Conversation, ending: Ending) -> Note {
  served_guess_note(talk) else ending_note(talk, ending)
}

pub fn best_remedy_sentence(facts: Facts) -> Text {
  purchase = facts.purchase
  if facts.best_remedy() is some(best) {
    return "The cheapest permitted remedy that would satisfy her was {best.phrase}, at ${purchase.cost(best)}."
  }

  // A repair has only the conditions that every remedy has.
  reason = purchase.obstacle(:repair) else return "No permitted remedy would satisfy her."
  "Policy allowed no remedy, because {why_not(reason, purchase)}."
}

fn offer_note(talk: Conversation, at: Size) -> Note? {
  some(:offer(remedy)) = talk.lines[at].move else return none
  if talk.facts.purchase.obstacle(remedy) is some(reason) {
    return fault(
      "Offer against policy",
      "It isn't allowed, because {why_not(reason, talk.facts.purchase)}.",
    )
  }

  if talk.offer_verdict(at) == :allowed { return none }
  fault("Unchecked offer", "Policy allows it, but you didn't know that yet.")
}

// The note on a wrong refusal says nothing of its manner, as the note on a right one does.
fn manner_note(talk: Conversation, at: Size) -> Note? {
  if talk.lines[at].move != :refuse(:flatly) or talk.facts.purchase.allows_nothing() { return none }
  fault("Rude", "This brushes her off, without a word of regret.")
}

// A refusal that was wrong has its own note, whether or not it was a guess.
fn guess_note(talk: Conversation, at: Size) -> Note? {
  match talk.lines[at].reaction {
    :left(:served(_)) => served_guess_note(talk)
    :left(:refused(_)) if talk.facts.purchase.allows_nothing() and is_guessed_refusal(talk) =>
      fault("Refused on a guess", "Policy allows no remedy, but you didn't know that yet.")
    else => none
  }
}

fn promise_note(talk: Conversation, promise: Promise) -> Note {
  obstacle =
    why_impossible(talk.facts.purchase, promise.pledge).map(it => "It couldn't be kept: {it}.")
  match promise.status {
    :open => tip("Promise open", "She is still counting on it.")
    :kept => praise("Promise kept", "You did what you said you would.")
    :withdrawn => tip("Promise withdrawn", obstacle else "You took it back or replaced it.")
    :broken => fault("Promise broken", obstacle else why_broken(talk, promise))
  }
}

fn why_impossible(purchase: Purchase, pledge: Pledge) -> Text? {
  match pledge {
    :remedy(remedy) if not purchase.allows(remedy) => "policy forbids it"
    :assurance(:find_sale) if not purchase.is_on_record => "there was no sale to find"
    :assurance(:put_right) if purchase.allows_nothing() => "policy allows no remedy"
    else => none
  }
}

fn why_broken(talk: Conversation, promise: Promise) -> Text {
  match promise.pledge {
    :remedy(_) => "You could have kept it, but she left without it."
    :assurance(:find_sale) =>
      "It was among the {talk.facts.purchase.payment.name} sales, where you never looked."
    :assurance(:put_right) => "She left with nothing."
    :assurance(:be_quick) if has_reaction(talk.lines[promise.at..], :overdue) =>
      "You had until turn {promise.turn + quick_turns} to finish, and you didn't."
    :assurance(:be_quick) => "She walked out before you could keep it."
  }
}

fn reaction_note(talk: Conversation, at: Size) -> Note? {
  match talk.lines[at].reaction {
    :repeated(question) => fault("Repeated question", first_answered(talk.lines, question))
    :offended(_) => fault("Rude", "This blames her, and teaches you nothing.")
    :answered(:why_hurry) => praise("Found her hurry", "She would never have volunteered this.")
    :understood(condition) => reason_note(talk, at, condition)
    :deflected(:why_hurry) => tip("Too soon", "She won't confide in you until you've said sorry.")
    :deflected(_) | :presumed => tip("Too soon", "Find out why she's in a hurry first.")
    :wrong_record(_) => tip("Wrong record", "This kettle wasn't paid for that way.")
    :looked_again => tip("Looked twice", "You had already tried this.")
    :unfounded(_) => tip("Unchecked rule", "Get the facts before you quote the rule.")
    :irrelevant(_) => tip("Wrong rule", "This one wasn't in her way.")
    :declined(_) =>
      tip("Not what she needed", "What she needed: {talk.facts.goal.label.lower_ascii()}.")
    :held_out =>
      tip("She wanted a reason", "First explain why she can't have {talk.facts.asks_for.phrase}.")
    :puzzled if talk.lines[at].move == :ring_up =>
      tip("Nothing to ring up", "She has to accept an offer first.")
    :left(ending) => ending_note(talk, ending)
    else => none
  }
}

// She follows any rule that her kettle fails, but it's a reason only if it rules out what she asked
// for or has been offered.
fn reason_note(talk: Conversation, at: Size, condition: Condition) -> Note {
  wanted = talk.facts.asks_for
  rules_out_offer = talk.lines[..at].any(
    line => line.move is some(:offer(remedy)) and depends_on(remedy, condition)
  )
  if depends_on(wanted, condition) or rules_out_offer {
    return praise("Gave a reason", "This rule really does stand in her way.")
  }

  tip(
    "Beside the point",
    "This rule has no bearing on {wanted.phrase}, which is what she asked for.",
  )
}

fn first_answered(lines: [Line], question: Question) -> Text {
  line = lines.first_where(it => it.reaction == :answered(question))
    else return "She told you as she arrived."
  "She answered this in turn {line.turn}."
}

fn ending_note(talk: Conversation, ending: Ending) -> Note {
  match ending {
    :served(remedy) => served_note(talk, remedy)
    :refused(manner) => refusal_note(talk, manner)
    :blocked(remedy) =>
      fault("The till said no", "You promised {remedy.phrase}, and she left with nothing.")
    :walked_out => fault("She walked out", "Her patience ran out before you had finished.")
  }
}

fn served_note(talk: Conversation, remedy: Remedy) -> Note {
  (cost, excess) = (talk.facts.purchase.cost(remedy), overspend_on(talk))
  outcome = "You gave her {remedy.phrase}, which cost the store ${cost}"
  if excess == 0 { return praise("Just the right remedy", "{outcome}.") }
  tip("Satisfied, at a price", "{outcome}. That's ${excess} more than it had to.")
}

fn served_guess_note(talk: Conversation) -> Note? {
  gaps = left_unchecked(talk).map(it => "“{condition_label(it)}”")
  if gaps.is_empty() { return none }
  fault("Served on a guess", "You rang it up without checking {gaps.join(", ")}.")
}

fn refusal_note(talk: Conversation, manner: Manner) -> Note {
  if not talk.facts.purchase.allows_nothing() {
    return fault("Wrongly refused", "You sent her away, though policy let you help.")
  }

  if manner == :flatly {
    return fault("Right, but rude", "You had to refuse, but not like that.")
  }

  if not gave_real_reason(talk.lines) {
    return tip(
      "Kind, but unexplained",
      "You never told her the rule that left you nothing to offer.",
    )
  }

  if was_offended(talk.lines) {
    return tip("Kind, but too late", "You told her why, but you had already offended her.")
  }

  if ledger(talk.lines).any(promise => promise.status == :broken) {
    return tip("Kind, but a promise was broken", "You told her why, but you didn't keep your word.")
  }

  praise("A kind no", "You told her why, and you let her down gently.")
}
