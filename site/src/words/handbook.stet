// How the page words the policy, and the facts that the trainee has found out.
import ../rules/clues { Clue }
import ../rules/conversation { Conversation }
import ../rules/facts { Facts }
import ../rules/policy { Condition, Purchase, Remedy }
import ../rules/promises { Promise, quick_turns }
import ./scripts { Script }

pub table condition_label(condition: Condition) -> Str {
  :on_record      => "Sale on record"
  :defective      => "Not an accident"
  :within_year    => "Within 365 days"
  :within_90_days => "Within 90 days"
  :within_30_days => "Within 30 days"
  :paid_by_card   => "Paid by her card"
  :in_stock       => "In stock"
  :base_failed    => "Fault is in the base"
}

// Finishes a sentence that begins "It's against policy, because".
pub fn why_not(condition: Condition, purchase: Purchase) -> Text {
  age = "the kettle is {purchase.days_old} days old"
  match condition {
    :on_record => "the store never sold this kettle"
    :defective => "the damage was an accident"
    :within_year => "{age} and the limit is 365"
    :within_90_days => "{age} and the limit is 90"
    :within_30_days => "{age} and the limit is 30"
    :paid_by_card => "she didn't pay by card"
    :in_stock => "there is none in stock"
    :base_failed => "the fault isn't in the base"
  }
}

pub table remedy_summary(remedy: Remedy) -> Str {
  :spare_base      => "Her own kettle works again today."
  :repair          => "She collects her own kettle in ten days."
  :repair_and_loan => "The same, and she borrows one meanwhile."
  :replacement     => "The same model, new, today."
  :credit          => "She picks any kettle in the store."
  :refund          => "Her money back."
}

// What the trainee's notes say about a clue, once it has been learned.
pub fn noted(talk: Conversation, script: Script, clue: Clue) -> Text? {
  claim (result is not none) == talk.known().has(clue)

  if talk.known().has(clue) { clue_text(clue, talk.facts, script) } else { none }
}

fn clue_text(clue: Clue, facts: Facts, script: Script) -> Text {
  purchase = facts.purchase
  match clue {
    :cause => if purchase.cause == :accident { "She dropped it" } else { "Failed by itself" }
    :age => "{purchase.days_old} days"
    :payment => match purchase.payment {
      :card => "Her card"
      :cash => "Cash, as a member"
      :gift => "It was a gift"
    }
    :sale => if purchase.is_on_record { "On record" } else { "Never sold here" }
    :broken_part => "The {purchase.broken_part.name}"
    :stock => if purchase.is_in_stock { "On the shelf" } else { "Sold out" }
    :hurry => script.hurry_note
    :goal => facts.goal.label
  }
}

pub fn how_to_keep(promise: Promise) -> Text {
  match promise.pledge {
    :remedy(_) => "Get it through the till"
    :assurance(:be_quick) => "Finish by turn {promise.turn + quick_turns}"
    :assurance(:find_sale) => "Find it in the records"
    :assurance(:put_right) => "Get a remedy through the till"
  }
}
