// All that she says about the remedy that she came in asking for, once she has asked for it.
import ../rules/conversation { Conversation }
import ../rules/facts { satisfies }
import ../rules/reactions { was_told_why_not }
import ../rules/strangers { Voice }
import ../rules/transcript { has_reaction }
import ./scripts { Script }

// She stands by her request until she gives a need that it wouldn't meet.
fn has_disowned(talk: Conversation, at: Size) -> Bool {
  has_reaction(talk.lines[..at + 1], :answered(:what_needed))
    and not satisfies(talk.facts.asks_for, talk.facts.goal)
}

// Her answer when she isn't yet ready to give her need.
pub const dodge = "What I asked for, and quickly. You don't know the day I'm having."

// Her need, as she gives it at this line. A stranger who disowns her request says so before and
// after it. The nine have no voice to do that in, since their answers are written out whole.
pub fn give_need(talk: Conversation, script: Script, at: Size) -> Text {
  voice = script.voice else return script.need
  if not has_disowned(talk, at) { return script.need }

  request = talk.facts.asks_for
  has_had_reason = was_told_why_not(request, talk.lines[..at])
  reminder = expect_reason(voice, request.phrase, has_had_reason)
  "{second_thought(voice, request.phrase)} {script.need} {reminder}"
}

// She is offered something else that would do, before she has been told why not.
pub fn hold_out(talk: Conversation, at: Size) -> Text {
  request = talk.facts.asks_for.phrase
  if has_disowned(talk, at) {
    "That might do. But first I want the reason why I can't have {request}."
  } else {
    "That might do. But I asked for {request}, and you haven't told me why I can't have that."
  }
}

// A turn has ended, and she still hasn't been told why not.
pub fn wait_for_reason(talk: Conversation, at: Size, is_curt: Bool) -> Str {
  match (has_disowned(talk, at), is_curt) {
    (false, false) => "So can I have what I asked for?"
    (false, true) => "Do I get what I asked for, or not?"
    (true, false) => "I'd still like a reason, if I can't have what I asked for."
    (true, true) => "If I can't have what I asked for, I want the reason."
  }
}

// How she leads up to her need, if what she asked for wouldn't meet it.
table second_thought(voice: Voice, request: Str) -> Text {
  :brisk  | _ => "Correction. I asked for {request}, and that won't do."
  :timid  | _ => "I asked for {request}, I know, but it wouldn't help. Sorry."
  :chatty | _ => "Do you know, I asked for {request}, and now I've said it all out loud, that's no use to me at all."
  :formal | _ => "I asked for {request}, but on reflection that would not serve."
  :wry    | _ => "I asked for {request}, which turns out to be no use to me whatever."
  :weary  | _ => "Not {request}, though it's what I asked for. That wouldn't help, and I wasn't thinking."
  :breezy | _ => "Ooh, I asked for {request}, didn't I? That's no good to me!"
  :blunt  | _ => "I asked for {request}, and I was wrong. It's no use to me."
}

// And how she goes on after her need, since she will hold out for a reason all the same. "One"
// points back to "a reason", so that's added here, and each voice only leads up to it.
fn expect_reason(voice: Voice, request: Str, has_had_reason: Bool) -> Text {
  stop = if voice == :breezy { "!" } else { "." }
  expectation = "{lead_up_to_reason(voice, request)} a reason{stop}"
  if has_had_reason { "{expectation} And you have given me one." } else { expectation }
}

table lead_up_to_reason(voice: Voice, request: Str) -> Text {
  :brisk  | _ => "If I can't have {request}, though, I still expect"
  :timid  | _ => "Only, if I can't have {request}, I'm afraid I do still need"
  :chatty | _ => "Mind you, I do like to know these things, so if I can't have {request}, I'll still want"
  :formal | _ => "Nevertheless, if I may not have {request}, I shall still expect"
  :wry    | _ => "Call me sentimental, but if I can't have {request}, I still expect"
  :weary  | _ => "But if I can't have {request}, I still want"
  :breezy | _ => "Fair's fair, though. If I can't have {request}, you still owe me"
  :blunt  | _ => "But don't tell me I can't have {request} and leave it at that. I still want"
}
