const fresh = Purchase { price: 50, days_old: 0, payment: :card }
const repairs: List<Remedy> = [:repair, :repair_and_loan]

fn allowed(purchase: Purchase) -> List<Remedy> {
  Remedy.all.filter(remedy => purchase.allows(remedy))
}

test "each time limit includes its last day" {
  expect allowed(Purchase { ..fresh, days_old: 30 }) == repairs + [:replacement, :credit, :refund]
  expect allowed(Purchase { ..fresh, days_old: each(31, 90) }) == repairs + [:replacement, :credit]
  expect allowed(Purchase { ..fresh, days_old: each(91, 365) }) == repairs
  expect allowed(Purchase { ..fresh, days_old: 366 }).is_empty()
}

test "an accident or an untraced sale rules out everything" {
  expect Purchase { ..fresh, cause: :accident }.allows_nothing()
  expect Purchase { ..fresh, is_on_record: false }.allows_nothing()
}

test "a remedy's obstacle is the condition that it fails" {
  expect Purchase { ..fresh, payment: each(:cash, :gift) }.obstacle(:refund) == :paid_by_card
  expect Purchase { ..fresh, is_in_stock: false }.obstacle(:replacement) == :in_stock
  expect fresh.obstacle(:spare_base) == :base_failed
  expect Purchase { ..fresh, broken_part: :base }.obstacle(:spare_base) is none
}

expect Remedy.all.map(remedy => fresh.cost(remedy)) == [6, 14, 19, 30, 40, 50]
