test "each remedy is right for one customer, and three have to be refused" {
  expect Customer.all.map(customer => customer.facts().best_remedy()?.name else "nothing") == [
    "repair_and_loan", "spare_base", "nothing", "replacement", "repair", "refund", "nothing",
    "credit", "nothing",
  ]
}

test "whoever the policy can help can also be satisfied" {
  for customer in Customer.all {
    facts = customer.facts()
    expect facts.purchase.allows_nothing() == (facts.best_remedy() is none)
  }
}

test "a cheap enough kettle is better replaced than repaired" {
  facts = Customer.marion.facts()
  expect Facts { ..facts, purchase: Purchase { ..facts.purchase, price: 20 } }.best_remedy()
    == :replacement
}
