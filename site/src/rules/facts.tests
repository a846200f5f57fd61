// The claims share this table with the code, so they can't catch a slip in it.
fn satisfying(goal: Goal) -> List<Remedy> { Remedy.all.filter(remedy => satisfies(remedy, goal)) }

test satisfying {
  :boil_today  => [:spare_base, :repair_and_loan, :replacement, :credit, :refund]
  :one_visit   => [:spare_base, :replacement, :refund]
  :own_kettle  => [:spare_base, :repair, :repair_and_loan]
  :other_model => [:credit, :refund]
  :money       => [:refund]
}
