// How a stranger talks. The lines on the cause don't say which part broke, and those on the payment
// don't say where it was bought, so each is true whatever the bench and the records show. How she
// goes back on her request is in request.stet.
import ../rules/policy { Cause, Payment }
import ../rules/strangers { Voice }

pub table opening(voice: Voice, request: Str) -> Text {
  :brisk  | _ => "One broken kettle, no receipt. I'd like {request}, please."
  :timid  | _ => "Sorry to be a bother. It isn't working, and I've no receipt. Could I possibly have {request}?"
  :chatty | _ => "You'll never guess, it's the kettle. I've had every drawer out and there's no receipt, but I was hoping for {request}."
  :formal | _ => "Good day. This kettle no longer works, and I should like {request}. I regret that I have no receipt."
  :wry    | _ => "I've brought you an ornament. It used to be a kettle. I'm after {request}, and no, there's no receipt."
  :weary  | _ => "It's broken, and I haven't got a receipt. Please just tell me I can have {request}."
  :breezy | _ => "Hello! Dead kettle, no receipt, terrible customer. Any chance of {request}?"
  :blunt  | _ => "This is no good to me. I want {request}, and don't ask for a receipt, because there isn't one."
}

pub table what_happened(voice: Voice, cause: Cause) -> Str {
  :brisk  | :defect   => "It stopped by itself. Fine one day, cold the next."
  :brisk  | :accident => "I dropped it. Tiled kitchen. It hasn't worked since."
  :timid  | :defect   => "I don't think I did anything. No, I'm sure. It just went off by itself."
  :timid  | :accident => "I'm afraid I dropped it. Only the once. I'm so sorry."
  :chatty | :defect   => "Well, I'd got the cups out, and the radio was on, and it gave a little sigh and stopped. Nobody touched it!"
  :chatty | :accident => "Well, the phone went, and I had the cat under one arm, and I dropped it. The kettle, not the cat."
  :formal | :defect   => "It failed by itself, in the course of ordinary use."
  :formal | :accident => "I must be candid. I dropped it while I was wiping the worktop."
  :wry    | :defect   => "I asked it to boil water, and it resigned. Nothing happened to it."
  :wry    | :accident => "Gravity, mostly. Though I admit that I'm the one who dropped it."
  :weary  | :defect   => "Nothing happened to it. It gave up. I know the feeling."
  :weary  | :accident => "I was half asleep, and I dropped it. It's been that sort of week."
  :breezy | :defect   => "No idea! It conked out all by itself. Not guilty, for once."
  :breezy | :accident => "Butterfingers! I dropped it, and it didn't bounce."
  :blunt  | :defect   => "It packed up by itself. I look after my things."
  :blunt  | :accident => "I dropped it. They ought to make them tougher."
}

pub table when_bought(voice: Voice, days: Int) -> Text {
  :brisk  | _ => "{days} days ago. I keep track."
  :timid  | _ => "I worked it out on the way here. It's {days} days, if that's all right."
  :chatty | _ => "Now, it was the day the chimney was swept, so that's {days} days ago."
  :formal | _ => "It was purchased {days} days ago. I made a note at the time."
  :wry    | _ => "We've had {days} days together. Most of them happy."
  :weary  | _ => "Let me think. It's {days} days. It feels longer."
  :breezy | _ => "Hang on, I took a photo that day. There, {days} days ago!"
  :blunt  | _ => "{days} days ago, and I'm not guessing."
}

pub table how_paid(voice: Voice, payment: Payment) -> Str {
  :brisk  | :card => "By card. Mine."
  :brisk  | :cash => "Cash. I'm a member, so try under my name."
  :brisk  | :gift => "It was a gift, so I didn't see it paid for."
  :timid  | :card => "On my card. Was that wrong?"
  :timid  | :cash => "In cash. I am a member, if that's any help."
  :timid  | :gift => "It was a gift from my aunt. I didn't like to ask her about it."
  :chatty | :card => "On my card, like everything else. You should see the statements!"
  :chatty | :cash => "Cash, out of the jar on the dresser. I'm a member here, you know, and so was my mother."
  :chatty | :gift => "Oh, it was a gift, from my cousin. The tall one."
  :formal | :card => "By card, in my own name."
  :formal | :cash => "In cash. You will find that I am a member."
  :formal | :gift => "It was a gift from a former colleague."
  :wry    | :card => "On my card, in a moment of optimism."
  :wry    | :cash => "Cash. You may have seen it in museums. I'm a member, too."
  :wry    | :gift => "It was a gift. I'm rethinking the friendship."
  :weary  | :card => "By card. It's always by card."
  :weary  | :cash => "Cash. I've got a members' account, somewhere."
  :weary  | :gift => "It was a gift. It was meant to make life easier."
  :breezy | :card => "On my card. Tap and go!"
  :breezy | :cash => "Cash, believe it or not! I'm a member and everything."
  :breezy | :gift => "Not by me! It was a gift from my old neighbours."
  :blunt  | :card => "Debit card. I don't borrow."
  :blunt  | :cash => "Cash. And I'm a member, for all the good it does."
  :blunt  | :gift => "It was a gift. I'd not have chosen it."
}

pub table tell(voice: Voice) -> Str {
  :brisk  => "turns her wrist to see the time"
  :timid  => "twists the strap of her bag"
  :chatty => "loses her thread, and looks at the door"
  :formal => "buttons her coat again"
  :wry    => "raises an eyebrow at the clock"
  :weary  => "rubs her eyes, and checks her phone"
  :breezy => "bounces on her heels"
  :blunt  => "taps her foot"
}
