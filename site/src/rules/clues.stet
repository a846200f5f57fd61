// What the trainee can find out, and what the policy says when only some of that is known.
import ./policy { Condition, Purchase, Remedy, depends_on }

pub table Clue | label: Str {
  cause        | "Cause"
  age          | "Age"
  payment      | "Payment"
  sale         | "Sale"
  broken_part  | "Broken part"
  stock        | "Stock"
  hurry        | "Her hurry"
  goal         | "Real need"
}

// The clue that shows whether a condition is met.
pub table clue_for(condition: Condition) -> Clue {
  :on_record    => :sale
  :defective    => :cause
  :within_year or :within_90_days or :within_30_days => :age
  :paid_by_card => :payment
  :in_stock     => :stock
  :base_failed  => :broken_part
}

pub type Verdict = allowed | forbidden(Condition) | unchecked

// Whether the purchase meets the condition, or none if that hasn't been found out.
pub fn finding(purchase: Purchase, known: [Clue], condition: Condition) -> Bool? {
  if known.has(clue_for(condition)) { purchase.meets(condition) } else { none }
}

pub fn verdict(purchase: Purchase, known: [Clue], remedy: Remedy) -> Verdict {
  // A trainee who trusts the verdict is never misled.
  claim if result == :allowed { purchase.allows(remedy) }
  claim if result is :forbidden(reason) {
    not purchase.allows(remedy) and depends_on(remedy, reason) and not purchase.meets(reason)
  }

  claim if result == :unchecked {
    any condition: Condition {
      depends_on(remedy, condition) and not known.has(clue_for(condition))
    }
  }

  failed = Condition.all.first_where(
    it => depends_on(remedy, it) and finding(purchase, known, it) == false
  )
  if failed is some(condition) { return :forbidden(condition) }

  has_gap = Condition.all.any(it => depends_on(remedy, it) and finding(purchase, known, it) is none)
  if has_gap { :unchecked } else { :allowed }
}
