// The code that names a shift, and decides its customers.
import unicode

pub const max_code_size = 12

pub type Code = Text
  where 1 <= it.size <= max_code_size and it.bytes.all(byte => byte is 'A'..='Z' | '0'..='9')

// Only ASCII is put in capitals, so that no other letter can turn into one of A to Z.
pub fn read_code(typed: Str) -> Code? { Code.of(unicode.trim(typed).upper_ascii()) }

// The code as a number in base 36. Its digits run from 1, so that "7" and "007" differ, and the
// longest code still fits in the 64 bits that seed a generator.
pub fn seed_of(code: Code) -> i128 {
  var seed: i128 = 0
  for byte in code.bytes {
    digit = byte.to_digit(36) else panic("a code has only letters and digits")
    seed = seed * 36 + digit + 1
  }

  seed
}
