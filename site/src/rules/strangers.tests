import codec
import sha256
import ./policy { Condition }

pub fn numbered_shifts(count: Int) -> List<List<Stranger>> {
  List.filled_by(count, at => deal(Code.of("{at + 1}") else panic("too long")))
}

fn count_different<T: Key + Copy>(items: [T]) -> Int { Set.of(items).size }

fn expect_the_rules(six: [Stranger]) {
  expect six.size == 6
  (refused, helped) = (
    six.filter(it => Remedy.all.all(remedy => not it.facts.purchase.allows(remedy))),
    six.filter_map(it => it.facts.best_remedy()),
  )
  expect refused.size is 1 | 2 and helped.size == 6 - refused.size
  expect count_different(helped) >= 3
  expect six.any(it => [30, 31, 90, 91, 365, 366].has(it.facts.purchase.days_old))
  expect six.map(it => it.facts.patience).sorted() == [4, 5, 6, 7, 8, 9]
  expect count_different(six.map(it => it.name)) == 6
  expect count_different(six.map(it => it.face)) == 6
  expect count_different(six.map(it => it.hurry)) == 6
  expect count_different(six.map(it => it.facts.purchase.price)) == 6
  expect count_different(six.map(it => it.facts.purchase.days_old)) > 1
  expect count_different(six.map(it => it.facts.purchase.payment)) > 1
  expect count_different(six.map(it => it.facts.purchase.broken_part)) > 1
  expect count_different(six.map(it => it.facts.purchase.is_in_stock)) > 1
  expect count_different(six.map(it => it.facts.asks_for)) > 1
  expect count_different(six.map(it => it.facts.goal)) > 1
}

test "the codes 1 to 1000 each follow the rules, and no two are the same" {
  shifts = numbered_shifts(1000)
  for six in shifts { expect_the_rules(six) }
  expect count_different(shifts.map(six => six.map(it => it.facts))) == 1000
}

test "a code of any length and spelling follows the rules" (first: u8, rest: List<u8>) {
  characters = ([first] + rest[..min(rest.size, 11)]).map(
    it => "ABCDEFGHIJKLMNOPQRSTUVWXYZ0123456789"[it % 36]
  )
  expect_the_rules(deal(Code.of(characters.utf8_lossy()) else panic("not a code")))
}

test "“7” and “007” bring different customers" { expect deal("7") != deal("007") }

test "every remedy, request and need comes up, and each essential rule fails alone" {
  everyone = numbered_shifts(1000).flat_map(six => six.map(it => it.facts))
  expect count_different(everyone.filter_map(facts => facts.best_remedy())) == 6
  expect count_different(everyone.map(facts => facts.asks_for)) == 6
  expect count_different(everyone.map(facts => facts.goal)) == 5
  expect [30, 31, 90, 91, 365, 366].all(days => everyone.any(it => it.purchase.days_old == days))

  essentials = [Condition.on_record, :defective, :within_year]
  for rule in essentials {
    expect everyone.any(facts => essentials.filter(it => not facts.purchase.meets(it)) == [rule])
  }
}

// A quarter of all customers have to be refused.
test "no name, face, voice, kettle, patience or place in line gives away the answer" {
  var answers = Map<Text, List<Remedy?>>()
  for six in numbered_shifts(1000) {
    for at, it in six {
      traits = [it.name, it.face.name, it.voice.name, it.kettle.name]
      for seen in traits[..] + ["place {at}", "patience {it.facts.patience}"] {
        answers.get_or_insert(seen, []).push(it.facts.best_remedy())
      }
    }
  }

  expect answers.size == 26 + 12 + 8 + 12 + 6 + 6
  for _, met in answers {
    expect 15 <= 100 * met.count(it => it is none) / met.size <= 35
    expect count_different(met.filter_map(it => it)) == 6
  }
}

fn describe(it: Stranger) -> Text {
  (facts, purchase) = (it.facts, it.facts.purchase)
  [
    "{it.name} {it.face.name} {it.voice.name} {it.kettle.name} {it.hurry.name}",
    "{facts.asks_for.name} {facts.goal.name} {facts.patience} {purchase.price} {purchase.days_old}",
    "{purchase.payment.name} {purchase.is_on_record} {purchase.cause.name}",
    "{purchase.broken_part.name} {purchase.is_in_stock}",
  ].join(" ")
}

// If this fails, codes that trainers have shared bring new people, and saved turns meet the wrong
// customers. Mend the deal, and not the figure.
test "a code brings the same six as it always has" {
  shifts = numbered_shifts(1000) + [deal("MONDAY1"), deal("ZZZZZZZZZZZZ")]
  everyone = shifts.flat_map(six => six.map(describe)).join("\n")
  expect codec.hex(sha256.sha256(everyone)).first_bytes(16) == "db2ca406a6cb25a8"
}
