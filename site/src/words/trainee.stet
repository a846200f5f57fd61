// The label on each move's button, and what the trainee says when making it.
import ../rules/moves { Move, Pledge }
import ./scripts { Script }

pub table move_label(move: Move) -> Text {
  :ask(:what_happened)             => "What happened?"
  :ask(:when_bought)               => "When was it bought?"
  :ask(:how_paid)                  => "How was it paid for?"
  :ask(:receipt)                   => "Got the receipt?"
  :ask(:why_hurry)                 => "Pressed for time?"
  :ask(:what_needed)               => "What do you need most?"
  :acknowledge(:apologize)         => "Say sorry"
  :acknowledge(:thank)             => "Thank her"
  :acknowledge(:acknowledge_hurry) => "Acknowledge her hurry"
  :search(:cards)                  => "Search card sales"
  :search(:members)                => "Search members' cash sales"
  :search(:serials)                => "Search gift sales"
  :check(:bench)                   => "Test the kettle"
  :check(:shelf)                   => "Check the stock"
  :explain(:on_record)             => "We need a record of the sale"
  :explain(:defective)             => "Accidents aren't covered"
  :explain(:within_year)           => "Cover ends after a year"
  :explain(:within_90_days)        => "Swaps and credit end at 90 days"
  :explain(:within_30_days)        => "Refunds end at 30 days"
  :explain(:paid_by_card)          => "Refunds go to her own card"
  :explain(:in_stock)              => "We have none in stock"
  :explain(:base_failed)           => "A new base won't fix it"
  :offer(remedy)                   => "Offer {remedy.label.lower_ascii()}"
  :assure(:be_quick)               => "Promise to be quick"
  :assure(:find_sale)              => "Promise to find the sale"
  :assure(:put_right)              => "Promise to put it right"
  :withdraw(pledge)                => "Take back “{pledge_label(pledge)}”"
  :snap(:accuse)                   => "What did you do to it?"
  :snap(:calm_down)                => "Ask her to calm down"
  :snap(:blame_receipt)            => "Receipts should be kept"
  :ring_up                         => "Ring it up"
  :refuse(:kindly)                 => "Refuse kindly"
  :refuse(:flatly)                 => "Refuse flatly"
}

pub table pledge_label(pledge: Pledge) -> Text {
  :remedy(remedy)        => remedy.label
  :assurance(:be_quick)  => "I'll be quick"
  :assurance(:find_sale) => "I'll find the sale"
  :assurance(:put_right) => "I'll put it right"
}

pub table spoken(move: Move, script: Script) -> Text {
  :ask(:what_happened)              | _ => "Can you tell me what happened to it?"
  :ask(:when_bought)                | _ => "When was it bought?"
  :ask(:how_paid)                   | _ => "Do you remember how it was paid for?"
  :ask(:receipt)                    | _ => "Do you have the receipt?"
  :ask(:why_hurry)                  | _ => "You seem pressed for time. Is there somewhere you need to be?"
  :ask(:what_needed)                | _ => "What do you need most from us today?"
  :acknowledge(:apologize)          | _ => "I'm sorry. A broken kettle is a real nuisance."
  :acknowledge(:thank)              | _ => "Thank you for bearing with me."
  :acknowledge(:acknowledge_hurry)  | _ => script.sympathy
  :search(:cards)                   | _ => "Let me look through our card sales."
  :search(:members)                 | _ => "Let me try our members' cash sales."
  :search(:serials)                 | _ => "Let me scan the serial number, in case it was sold as a gift."
  :check(:bench)                    | _ => "I'll just try it on our test bench."
  :check(:shelf)                    | _ => "I'll see whether we have another."
  :explain(:on_record)              | _ => "We can only help with a kettle that our records show we sold."
  :explain(:defective)              | _ => "Our guarantee covers faults, but it doesn't cover accidents."
  :explain(:within_year)            | _ => "Our guarantee runs for 365 days. After that I can't even book a repair."
  :explain(:within_90_days)         | _ => "I can only give a replacement or credit in the first 90 days."
  :explain(:within_30_days)         | _ => "I can only give a refund in the first 30 days."
  :explain(:paid_by_card)           | _ => "Without a receipt, I can only refund what was paid on your own card."
  :explain(:in_stock)               | _ => "I can't replace it without another in stock."
  :explain(:base_failed)            | _ => "A spare base only helps when it's the base that has failed."
  :offer(:spare_base)               | _ => "I can give you a new base right now, and your kettle will work again."
  :offer(:repair)                   | _ => "We can repair it for free. You could collect it in ten days."
  :offer(:repair_and_loan)          | _ => "We can repair it for free, and lend you a kettle until you collect it."
  :offer(:replacement)              | _ => "I can give you a new one, the same model, to take away now."
  :offer(:credit)                   | _ => "I can give you its price in store credit, to spend on any kettle here."
  :offer(:refund)                   | _ => "I can give you a full refund."
  :assure(:be_quick)                | _ => "I promise I'll have you out of here in no time."
  :assure(:find_sale)               | _ => "Never mind the receipt. I promise I'll find the sale."
  :assure(:put_right)               | _ => "One way or another, I promise we'll put this right."
  :withdraw(:remedy(remedy))        | _ => "I promised you {remedy.phrase}, and I have to take that back."
  :withdraw(:assurance(:be_quick))  | _ => "I said I'd be quick, but this will take longer."
  :withdraw(:assurance(:find_sale)) | _ => "I said I'd find the sale, and I can't promise that."
  :withdraw(:assurance(:put_right)) | _ => "I said we'd put this right, and I spoke too soon."
  :snap(:accuse)                    | _ => "These don't break by themselves. What did you do to it?"
  :snap(:calm_down)                 | _ => "I'm going to need you to calm down."
  :snap(:blame_receipt)             | _ => "This is why we tell people to keep their receipts."
  :ring_up                          | _ => "I'll put that through the till now."
  :refuse(:kindly)                  | _ => "I'm truly sorry. I wish I could help, but there's nothing I can offer you."
  :refuse(:flatly)                  | _ => "Policy is policy. Next, please."
}
