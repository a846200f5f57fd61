const kettle = Purchase { price: 60, days_old: 47, payment: :card }

test "a remedy is allowed only once each of its conditions has been checked" {
  expect verdict(kettle, [:cause, :age], :repair) == :unchecked
  expect verdict(kettle, [:cause, :age, :sale], :repair) == :allowed
  expect verdict(kettle, [:cause, :age, :sale], :replacement) == :unchecked
  expect verdict(kettle, [:cause, :age, :sale, :stock], :replacement) == :allowed
}

test "one failed condition is enough to forbid a remedy" {
  expect verdict(kettle, [], :refund) == :unchecked
  expect verdict(kettle, [:age], :refund) == :forbidden(:within_30_days)
  expect verdict(kettle, [:broken_part], :spare_base) == :forbidden(:base_failed)
}
