// What is true of a customer before a word is said, and which remedies would satisfy her.
import ./policy { Purchase, Remedy }

pub const max_patience = 12

pub type Patience = Int where 0 <= it <= max_patience

// What she really needs, which may not be what she asks for.
pub table Goal | label: Str {
  boil_today   | "A kettle that boils today"
  one_visit    | "No second trip to the store"
  own_kettle   | "This very kettle, working"
  other_model  | "Any model but this one"
  money        | "The money itself"
}

pub data Facts { purchase: Purchase, asks_for: Remedy, goal: Goal, patience: Patience }

// She doesn't know which part has failed, so she takes the trainee's word that a remedy will work.
pub table satisfies(remedy: Remedy, goal: Goal) -> Bool {
  :repair                                | :boil_today     => false
  _                                      | :boil_today     => true
  :spare_base or :replacement or :refund | :one_visit      => true
  :spare_base or :repair or :repair_and_loan | :own_kettle => true
  :credit or :refund                     | :other_model    => true
  :refund                                | :money          => true
  _                                      | _               => false
}

// The cheapest remedy that the policy permits and that would satisfy her.
pub fn Facts.best_remedy(self) -> Remedy? {
  claim if result is some(best) { @purchase.allows(best) and satisfies(best, @goal) }
  claim every other: Remedy {
    if @purchase.allows(other) and satisfies(other, @goal) {
      result is some(best) and @purchase.cost(best) <= @purchase.cost(other)
    }
  }

  suitable = Remedy.all.filter(remedy => @purchase.allows(remedy) and satisfies(remedy, @goal))
  suitable.min_by(remedy => @purchase.cost(remedy))
}
