// Puts a line of the transcript into words. She is curter when her patience is low.
import ../rules/conversation { Conversation }
import ../rules/facts { Patience }
import ../rules/moves { Question }
import ../rules/policy { Purchase }
import ../rules/transcript { Ending, Line, Reaction, gave_real_reason, has_reaction, was_offended }
import ./request
import ./scripts { Script }
import ./trainee { spoken }

pub table Mood | label: Str  | is_curt: Bool {
  warm         | "At ease"   | false
  guarded      | "Guarded"   | false
  impatient    | "Impatient" | true
  fuming       | "Fuming"    | true
}

pub table mood(patience: Patience) -> Mood {
  0..=3 => :fuming
  4..=6 => :impatient
  7..=9 => :guarded
  else  => :warm
}

// The ending shows on her face, however patient she had been until then.
pub fn current_mood(talk: Conversation) -> Mood {
  match talk.ending() {
    some(:served(_)) => if was_offended(talk.lines) { :guarded } else { :warm }
    some(:refused(:kindly)) => if gave_real_reason(talk.lines) { :guarded } else { :impatient }
    some(_) => :fuming
    none => mood(talk.patience())
  }
}

// Any of these may be empty. `screen` is what a look-up shows, and `aside` is a stage direction.
pub data Exchange { trainee: Text = "", screen: Text = "", aside: Text = "", customer: Text = "" }

// It reads nothing that comes after the line, so a line's words never change.
pub fn exchange(talk: Conversation, script: Script, at: Size) -> Exchange uses nothing {
  line = talk.lines[at]

  // Until she has confided her hurry, she shows it and doesn't say it.
  if line.reaction == :waiting_for(:hurry_noticed) and not has_confided(talk.lines[..at]) {
    return Exchange { aside: "{script.name} {script.tell}." }
  }

  Exchange {
    trainee: trainee_words(line, script),
    screen: screen(line.reaction, talk.facts.purchase),
    customer: reply(talk, script, at),
  }
}

fn has_confided(lines: [Line]) -> Bool { has_reaction(lines, :answered(:why_hurry)) }

fn trainee_words(line: Line, script: Script) -> Text {
  match line.move {
    _ if line.reaction == :presumed => "I know just how much of a rush you're in."
    some(move) => spoken(move, script)
    none => ""
  }
}

fn reply(talk: Conversation, script: Script, at: Size) -> Text {
  (line, earlier) = (talk.lines[at], talk.lines[..at])
  is_curt = mood(line.patience).is_curt
  match line.reaction {
    :answered(question) => answer(talk, script, at, question)
    :repeated(:receipt) => "No. I told you that when I walked in."
    :repeated(_) if is_curt => "I've told you that already. Are you listening at all?"
    :repeated(_) => "I did just tell you that."
    :deflected(:why_hurry) => "That's my business. You haven't so much as said sorry."
    :deflected(_) => request.dodge
    :soothed(:apologize) if is_curt => "Yes. It is."
    :soothed(:apologize) => "It is. Thank you for saying so."
    :soothed(:thank) if is_curt => "Hm. Well."
    :soothed(:thank) => "That's all right."
    :soothed(:acknowledge_hurry) => script.relief
    :presumed => "Do you? I don't remember telling you."
    :sale_found => "There, you see?"
    :never_sold => "You're joking."
    :wrong_record(_) => "Well, it wouldn't be in there."
    :checked(_) if is_curt => "Is this going to take much longer?"
    :checked(_) => "And what does that mean for me?"
    :looked_again => "Didn't you just do that?"
    :understood(_) if is_curt => "I don't like it, but I follow."
    :understood(_) => "Oh. I see. At least that's a reason."
    :unfounded(_) => "You're quoting rules at me, and you haven't even checked."
    :irrelevant(_) => "But that isn't a problem here, is it?"
    :promised(:remedy(_)) if is_curt => "Fine. That'll do."
    :promised(:remedy(_)) => "Yes, that would do it. Yes, please."
    :promised(:assurance(_)) => "Good. I'll hold you to that."
    :declined(_) if has_confided(earlier) => "After what I've told you? No, that doesn't help me."
    :declined(_) => "No… no, that won't do. I have my reasons."
    :held_out => request.hold_out(talk, at)
    :let_down(_) if is_curt => "Then you shouldn't have said it."
    :let_down(_) => "Oh. Well, better to hear it now."
    :overdue => "You promised this would be quick."
    :puzzled => "Sorry, what? You've lost me."
    :heard_before => "Yes, you said."
    :offended(:accuse) => "I beg your pardon? What a way to ask."
    :offended(:calm_down) => "I was calm."
    :offended(:blame_receipt) => "I didn't come here for a lecture."
    :waiting_for(:apology) if is_curt => "A “sorry” wouldn't hurt."
    :waiting_for(:apology) => "It's been a real bother, you know."
    :waiting_for(:hurry_noticed) => "You did hear why I'm in a rush?"
    :waiting_for(:reason) => request.wait_for_reason(talk, at, is_curt)
    :waiting_for(:answer) if is_curt => "I need an answer."
    :waiting_for(:answer) => "So where does that leave me?"
    :waiting_for(:till) => "Will you ring it up, then?"
    :left(ending) => parting(ending, gave_real_reason(talk.lines), footing(earlier), script)
  }
}

// The facts are the same when she is fuming, but some of them come clipped.
fn answer(talk: Conversation, script: Script, at: Size, question: Question) -> Text {
  purchase = talk.facts.purchase
  is_fuming = mood(talk.lines[at].patience) == :fuming
  match question {
    :what_happened if is_fuming and purchase.cause == :accident => "I dropped it. Happy?"
    :what_happened if is_fuming => "It broke. By itself."
    :what_happened => script.what_happened
    :when_bought if is_fuming => "{purchase.days_old} days ago. Next question."
    :when_bought => script.when_bought
    :how_paid => script.how_paid
    :receipt => "No."
    :why_hurry if is_fuming => "If you must know: {script.hurry}"
    :why_hurry => script.hurry
    :what_needed => request.give_need(talk, script, at)
  }
}

// How she stands with the trainee. Her own farewell is warm, and speaks of her hurry.
type Footing = offended | distant | confiding

fn footing(lines: [Line]) -> Footing {
  if was_offended(lines) { return :offended }
  if has_confided(lines) { :confiding } else { :distant }
}

table parting(ending: Ending, knows_why: Bool, standing: Footing, script: Script) -> Text {
  :served(_)        | _     | :confiding | _ => script.farewell
  :served(_)        | _     | :distant   | _ => "That's sorted, then. Thank you."
  :served(_)        | _     | :offended  | _ => "That will do. I could have done without the rudeness."
  :refused(:kindly) | true  | :confiding | _ => script.farewell
  :refused(:kindly) | true  | :distant   | _ => "It isn't what I hoped for, but I see why. Thank you."
  :refused(:kindly) | true  | :offended  | _ => "I see why. I could have done without the rudeness."
  :refused(:kindly) | false | _          | _ => "Nothing at all? You say it nicely, but I still don't see why."
  :refused(:flatly) | _     | _          | _ => "Charming. I'll be writing to your manager."
  :blocked(_)       | _     | _          | _ => "You stood there and promised me. I won't be back."
  :walked_out       | _     | _          | _ => "Forget it. I haven't got time for this."
}

fn screen(reaction: Reaction, purchase: Purchase) -> Text {
  match reaction {
    :sale_found =>
      "Sale found: ${purchase.price}, {purchase.payment.name}, {purchase.days_old} days ago"
    :never_sold => "No sale: this kettle was never sold by Harrow & Finch"
    :wrong_record(record) => "No match among {record.lists.name} sales"
    :checked(:bench) if purchase.cause == :accident =>
      "Bench test: {purchase.broken_part.name} cracked by a fall"
    :checked(:bench) => "Bench test: factory fault in the {purchase.broken_part.name}"
    :checked(:shelf) => if purchase.is_in_stock { "Stock: on the shelf" } else { "Stock: sold out" }
    :left(:served(remedy)) => "Approved: {remedy.label}"
    :left(:blocked(remedy)) => "Against policy: {remedy.label}"
    else => ""
  }
}
