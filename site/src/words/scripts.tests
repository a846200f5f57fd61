test "what each customer says agrees with her facts" {
  for customer in Customer.all {
    (lines, purchase) = (script(customer), customer.facts().purchase)
    expect lines.when_bought.contains(" {purchase.days_old} days")
    expect lines.how_paid.lower_ascii().contains(purchase.payment.name)
    expect lines.opening.contains("receipt")
  }
}
