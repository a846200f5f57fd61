test "every stranger's portrait has its own colors, and none is one of the nine's" {
  everyone = Face.all.map(stranger_looks) + Customer.all.map(looks_of)
  expect Set.of(everyone.map(it => "{it.colors}")).size == everyone.size
}
