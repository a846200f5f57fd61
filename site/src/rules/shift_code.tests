test "case and surrounding spaces are ignored" {
  expect read_code(each(" monday1 ", "MONDAY1", "Monday1\t", "\u{a0}monday1")) == "MONDAY1"
}

test "a code has 1 to 12 letters or digits" {
  for typed in ["7", "007", "Z", "ABCDEFGHIJKL"] { expect read_code(" {typed} ") == typed }
}

test "anything else is refused" {
  typed = each("", "  ", "MON DAY", "CAFÉ", "ABCDEFGHIJKLM", "A-1", "A/1", "ß", "ı", "٧", "@", "[")
  expect read_code(typed) is none
}

test "different codes have different seeds, which fit in 64 bits" {
  codes: List<Code> = ["0", "00", "7", "07", "007", "70", "Z", "10", "0Z", "ZZZZZZZZZZZZ"]
  seeds = codes.map(code => seed_of(code))
  expect Set.of(seeds).size == codes.size
  expect seeds.all(seed => 0 < seed <= Int.max_value())
}
