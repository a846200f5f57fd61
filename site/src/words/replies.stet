// Puts a line of the transcript into words. She is curter when her patience is low.
import ../rules/conversation { Conversation }
import ../rules/facts { Patience, satisfies }
import ../rules/marks { gave_real_reason }
import ../rules/moves { Question }
import ../rules/policy { Purchase }
import ../rules/reactions { was_told_why_not }
import ../rules/transcript { Ending, Line, Reaction, has_reaction, was_offended }
import ./scripts { Script }
import ./trainee { spoken }

pub table Mood | label: Str  | is_curt: Bool {
  warm         | "At ease"   | false
  guarded      | "Guarded"   | false
  impatient    | "Impatient" | true
  fuming       | "Fuming"    | true
}

pub table mood(patience: Patience) -> Mood {
  0..=3 => :fuming
  4..=6 => :impatient
  7..=9 => :guarded
  else  => :warm
}

// The ending shows on her face, however patient she had been until then.
pub fn current_mood(talk: Conversation) -> Mood {
  match talk.ending() {
    some(:served(_)) => if was_offended(talk.lines) { :guarded } else { :warm }
    some(:refused(:kindly)) => if gave_real_reason(talk) { :guarded } else { :impatient }
    some(_) => :fuming
    none => mood(talk.patience())
  }
}

// Any of these may be empty. `screen` is what a look-up shows, and `aside` is a stage direction.
pub data Exchange { trainee: Text = "", screen: Text = "", aside: Text = "", customer: Text = "" }

// It reads nothing that comes after the line, so a line's words never change.
pub fn exchange(talk: Conversation, script: Script, at: Size) -> Exchange uses nothing {
  line = talk.lines[at]
  has_confided = has_reaction(talk.lines[..at], :answered(:why_hurry))
  is_curt = mood(line.patience).is_curt

  // She stands by her request until she gives a need that it wouldn't meet.
  request = talk.facts.asks_for
  has_disowned = has_reaction(talk.lines[..at + 1], :answered(:what_needed))
    and not satisfies(request, talk.facts.goal)

  trainee = match line.move {
    _ if line.reaction == :presumed => "I know just how much of a rush you're in."
    some(move) => spoken(move, script)
    none => ""
  }

  customer = match line.reaction {
    :waiting_for(:hurry_noticed) if not has_confided => return Exchange {
      aside: "{script.name} {script.tell}.",
    }
    :waiting_for(:reason) if has_disowned => if is_curt {
      "If I can't have what I asked for, I want the reason."
    } else {
      "I'd still like a reason, if I can't have what I asked for."
    }
    :answered(:what_needed) if has_disowned and was_told_why_not(request, talk.lines[..at]) =>
      "{script.need} And you have given me one."
    :answered(question) if mood(line.patience) == :fuming =>
      clipped_answer(question, talk.facts.purchase, script)
    :answered(question) => answer(question, script)
    :soothed(:acknowledge_hurry) => script.relief
    :declined(_) if has_confided => "After what I've told you? No, that doesn't help me."
    :held_out if has_disowned =>
      "That might do. But first I want the reason why I can't have {request.phrase}."
    :held_out => "That might do. But I asked for {request.phrase}, and you haven't told me why I can't have that."
    :left(ending) => parting(ending, gave_real_reason(talk), footing(talk.lines[..at]), script)
    else => stock_reply(line.reaction, is_curt)
  }

  Exchange { trainee, screen: screen(line.reaction, talk.facts.purchase), customer }
}

table answer(question: Question, script: Script) -> Text {
  :what_happened | _ => script.what_happened
  :when_bought   | _ => script.when_bought
  :how_paid      | _ => script.how_paid
  :receipt       | _ => "No."
  :why_hurry     | _ => script.hurry
  :what_needed   | _ => script.need
}

fn clipped_answer(question: Question, purchase: Purchase, script: Script) -> Text {
  match question {
    :what_happened => if purchase.cause == :accident {
      "I dropped it. Happy?"
    } else {
      "It broke. By itself."
    }
    :when_bought => "{purchase.days_old} days ago. Next question."
    :why_hurry => "If you must know: {script.hurry}"
    else => answer(question, script)
  }
}

// How she stands with the trainee. Her own farewell is warm, and speaks of her hurry.
type Footing = offended | distant | confiding

fn footing(lines: [Line]) -> Footing {
  if was_offended(lines) { return :offended }
  if has_reaction(lines, :answered(:why_hurry)) { :confiding } else { :distant }
}

table parting(ending: Ending, knows_why: Bool, standing: Footing, script: Script) -> Text {
  :served(_)        | _     | :confiding | _ => script.farewell
  :served(_)        | _     | :distant   | _ => "That's sorted, then. Thank you."
  :served(_)        | _     | :offended  | _ => "That will do. I could have done without the rudeness."
  :refused(:kindly) | true  | :confiding | _ => script.farewell
  :refused(:kindly) | true  | :distant   | _ => "It isn't what I hoped for, but I see why. Thank you."
  :refused(:kindly) | true  | :offended  | _ => "I see why. I could have done without the rudeness."
  :refused(:kindly) | false | _          | _ => "Nothing at all? You say it nicely, but I still don't see why."
  :refused(:flatly) | _     | _          | _ => "Charming. I'll be writing to your manager."
  :blocked(_)       | _     | _          | _ => "You stood there and promised me. I won't be back."
  :walked_out       | _     | _          | _ => "Forget it. I haven't got time for this."
}

fn screen(reaction: Reaction, purchase: Purchase) -> Text {
  match reaction {
    :sale_found =>
      "Sale found: ${purchase.price}, {purchase.payment.name}, {purchase.days_old} days ago"
    :never_sold => "No sale: this kettle was never sold by Harrow & Finch"
    :wrong_record(record) => "No match among {record.lists.name} sales"
    :checked(:bench) if purchase.cause == :accident =>
      "Bench test: {purchase.broken_part.name} cracked by a fall"
    :checked(:bench) => "Bench test: factory fault in the {purchase.broken_part.name}"
    :checked(:shelf) => if purchase.is_in_stock { "Stock: on the shelf" } else { "Stock: sold out" }
    :left(:served(remedy)) => "Approved: {remedy.label}"
    :left(:blocked(remedy)) => "Against policy: {remedy.label}"
    else => ""
  }
}

// The replies that every customer shares.
table stock_reply(reaction: Reaction, is_curt: Bool) -> Str {
  :repeated(:receipt)                   | _     => "No. I told you that when I walked in."
  :repeated(_)                          | false => "I did just tell you that."
  :repeated(_)                          | true  => "I've told you that already. Are you listening at all?"
  :deflected(:why_hurry)                | _     => "That's my business. You haven't so much as said sorry."
  :deflected(_)                         | _     => "What I asked for, and quickly. You don't know the day I'm having."
  :soothed(:apologize)                  | false => "It is. Thank you for saying so."
  :soothed(:apologize)                  | true  => "Yes. It is."
  :soothed(_)                           | false => "That's all right."
  :soothed(_)                           | true  => "Hm. Well."
  :presumed                             | _     => "Do you? I don't remember telling you."
  :sale_found                           | _     => "There, you see?"
  :never_sold                           | _     => "You're joking."
  :wrong_record(_)                      | _     => "Well, it wouldn't be in there."
  :checked(_)                           | false => "And what does that mean for me?"
  :checked(_)                           | true  => "Is this going to take much longer?"
  :looked_again                         | _     => "Didn't you just do that?"
  :understood(_)                        | false => "Oh. I see. At least that's a reason."
  :understood(_)                        | true  => "I don't like it, but I follow."
  :unfounded(_)                         | _     => "You're quoting rules at me, and you haven't even checked."
  :irrelevant(_)                        | _     => "But that isn't a problem here, is it?"
  :promised(:remedy(_))                 | false => "Yes, that would do it. Yes, please."
  :promised(:remedy(_))                 | true  => "Fine. That'll do."
  :promised(:assurance(_))              | _     => "Good. I'll hold you to that."
  :declined(_)                          | _     => "No… no, that won't do. I have my reasons."
  :let_down(_)                          | false => "Oh. Well, better to hear it now."
  :let_down(_)                          | true  => "Then you shouldn't have said it."
  :overdue                              | _     => "You promised this would be quick."
  :puzzled                              | _     => "Sorry, what? You've lost me."
  :heard_before                         | _     => "Yes, you said."
  :offended(:accuse)                    | _     => "I beg your pardon? What a way to ask."
  :offended(:calm_down)                 | _     => "I was calm."
  :offended(:blame_receipt)             | _     => "I didn't come here for a lecture."
  :waiting_for(:apology)                | false => "It's been a real bother, you know."
  :waiting_for(:apology)                | true  => "A “sorry” wouldn't hurt."
  :waiting_for(:hurry_noticed)          | _     => "You did hear why I'm in a rush?"
  :waiting_for(:reason)                 | false => "So can I have what I asked for?"
  :waiting_for(:reason)                 | true  => "Do I get what I asked for, or not?"
  :waiting_for(:answer)                 | false => "So where does that leave me?"
  :waiting_for(:answer)                 | true  => "I need an answer."
  :waiting_for(:till)                   | _     => "Will you ring it up, then?"
  :answered(_) or :held_out or :left(_) | _     => ""
}
