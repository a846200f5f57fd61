// The made-up returns policy of Harrow & Finch, and what each remedy costs the store.

pub type Dollars = u16
pub type Payment = card | cash | gift
pub type Cause = defect | accident
pub type Part = base | jug

// Everything about a kettle that the policy cares about.
pub data Purchase {
  price: Dollars,
  days_old: u16,
  payment: Payment,
  is_on_record: Bool = true,
  cause: Cause = :defect,
  broken_part: Part = :jug,
  is_in_stock: Bool = true,
}

pub table Remedy  | label: Str        | phrase: Str {
  spare_base      | "Spare base"      | "a spare base"
  repair          | "Repair"          | "a repair"
  repair_and_loan | "Repair and loan" | "a repair with a loan kettle"
  replacement     | "Replacement"     | "a replacement"
  credit          | "Store credit"    | "store credit"
  refund          | "Refund"          | "a refund"
}

pub type Condition =
  | on_record
  | defective
  | within_year
  | within_90_days
  | within_30_days
  | paid_by_card
  | in_stock
  | base_failed

pub fn Purchase.meets(self, condition: Condition) -> Bool {
  match condition {
    :on_record => @is_on_record
    :defective => @cause == :defect
    :within_year => @days_old <= 365
    :within_90_days => @days_old <= 90
    :within_30_days => @days_old <= 30
    :paid_by_card => @payment == :card
    :in_stock => @is_in_stock
    :base_failed => @broken_part == :base
  }
}

pub table depends_on(remedy: Remedy, condition: Condition) -> Bool {
  _            | :on_record or :defective or :within_year => true
  :spare_base  | :base_failed                             => true
  :replacement | :within_90_days or :in_stock             => true
  :credit      | :within_90_days                          => true
  :refund      | :within_30_days or :paid_by_card         => true
  _            | _                                        => false
}

// Whether failing this condition rules out every remedy.
pub fn Condition.is_essential(self) -> Bool {
  claim result == (every remedy: Remedy { depends_on(remedy, self) })

  self is :on_record | :defective | :within_year
}

// The first condition that stands between this purchase and the remedy.
pub fn Purchase.obstacle(self, remedy: Remedy) -> Condition? {
  Condition.all.first_where(condition => depends_on(remedy, condition) and not @meets(condition))
}

pub fn Purchase.allows(self, remedy: Remedy) -> Bool {
  // This is the policy as the handbook words it.
  claim result
    == (@is_on_record and @cause == :defect and match remedy {
      :spare_base => @days_old <= 365 and @broken_part == :base
      :repair | :repair_and_loan => @days_old <= 365
      :replacement => @days_old <= 90 and @is_in_stock
      :credit => @days_old <= 90
      :refund => @days_old <= 30 and @payment == :card
    })

  @obstacle(remedy) is none
}

pub fn Purchase.allows_nothing(self) -> Bool {
  claim result == (every remedy: Remedy { not @allows(remedy) })

  // Nobody has to be turned away without a reason that can be given to her.
  claim result == (any condition: Condition { condition.is_essential() and not @meets(condition) })

  not Remedy.all.any(remedy => @allows(remedy))
}

// A replacement costs the wholesale price, and credit is spent on goods that carry a margin.
pub fn Purchase.cost(self, remedy: Remedy) -> Size {
  match remedy {
    :spare_base => 6
    :repair => 14
    :repair_and_loan => 19
    :replacement => Int(@price) * 6 / 10
    :credit => Int(@price) * 8 / 10
    :refund => @price
  }
}
