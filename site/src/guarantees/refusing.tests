// The proof covers only calls that return.
test "the two turns run to their end for any hopeless case" (facts: Facts) {
  for reason in [Condition.on_record, :defective, :within_year] {
    if not facts.purchase.meets(reason) { expect full_marks_are_in_reach(facts, reason) }
  }
}
