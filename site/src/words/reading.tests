// Reads a customer's lines as a trainee would, for the tests of the nine and of the strangers.
import ../rules/conversation { replay }
import ../rules/facts { Facts, Goal, Patience }
import ../rules/moves { Question, Turn }
import ../rules/policy { Cause, Payment, Remedy }
import ./replies { exchange }
import ./scripts { Script }

// These tables have the phrases from which a reader would infer each fact. A line needs one for
// her own fact, and none for any other. If you reword a line, read it and add its phrase here.
table cause_phrases(cause: Cause) -> List<Text> {
  :accident => ["drop", "fell", "the floor"]
  :defect   => [
    "by itself", "nothing happened to it", "never had so much as a knock", "like an egg",
    "ever so careful", "nobody touched it", "just standing there", "ceased to function",
  ]
}

pub table request_phrases(remedy: Remedy) -> List<Text> {
  :spare_base      => ["base"]
  :repair          => ["repair", "mend"]
  :repair_and_loan => ["loan", "lend", "borrow"]
  :replacement     => ["a new one", "swap it", "replace"]
  :credit          => ["store credit"]
  :refund          => ["refund", "money back"]
}

pub table goal_phrases(goal: Goal) -> List<Text> {
  :boil_today  => ["this morning", "by noon", "this afternoon", "by six", "boils today"]
  :one_visit   => ["can't come back", "no second trip"]
  :own_kettle  => ["this one to work", "this very kettle"]
  :other_model => ["a different make", "any model but"]
  :money       => ["the money"]
}

table payment_phrases(payment: Payment) -> List<Text> {
  :card => ["by card", "on my card", "debit card"]
  :cash => ["cash"]
  :gift => ["gift", "gave me"]
}

pub fn says(line: Str, phrases: [Text]) -> Bool {
  phrases.any(phrase => line.lower_ascii().contains(phrase))
}

pub fn numbers_in(text: Str) -> List<Int> {
  text.split(' ').list().filter_map(word => word.to_int())
}

// Her words at the desk, if she arrived with this much patience and is ready for the question.
pub fn answer_to(question: Question, facts: Facts, script: Script, patience: Patience) -> Text {
  var turn: Turn = [:acknowledge(:apologize)]
  if question == :what_needed { turn.push(:ask(:why_hurry)) }
  turn.push(:ask(question))
  exchange(replay(Facts { ..facts, patience }, [turn]), script, turn.size - 1).customer
}

pub fn expect_true_answers(facts: Facts, script: Script, patience: Patience) {
  cause = answer_to(:what_happened, facts, script, patience)
  expect Cause.all.filter(it => says(cause, cause_phrases(it))) == [facts.purchase.cause]
  payment = answer_to(:how_paid, facts, script, patience)
  expect Payment.all.filter(it => says(payment, payment_phrases(it))) == [facts.purchase.payment]
  need = answer_to(:what_needed, facts, script, patience)
  expect Goal.all.filter(it => says(need, goal_phrases(it))) == [facts.goal]
  age = answer_to(:when_bought, facts, script, patience)
  expect numbers_in(age) == [Int(facts.purchase.days_old)]
  expect answer_to(:why_hurry, facts, script, patience).ends_with(script.hurry)
}

// A trainee can hear all the rest without having asked about the cause or the payment.
pub fn expect_no_stray_facts(facts: Facts, script: Script) {
  need = answer_to(:what_needed, facts, script, 7)
  talk_of_hurry = "{script.hurry} {script.sympathy} {script.relief} {script.farewell}"
  elsewhere = "{script.opening} {script.when_bought} {need} {talk_of_hurry}"
  expect Cause.all.filter(it => says("{elsewhere} {script.how_paid}", cause_phrases(it))) == []
  expect Payment.all.filter(it => says("{elsewhere} {script.what_happened}", payment_phrases(it)))
    == []
}

// The words of `line` that can only have come from what hasn't been heard.
pub fn borrowed_words(line: Str, heard: Str, unheard: Str) -> List<Text> {
  long_words(line).filter(word => long_words(unheard).has(word) and not long_words(heard).has(word))
}

// Short words are mostly "the" and "with", which tell nothing.
fn long_words(line: Str) -> List<Text> {
  letters = line.lower_ascii().bytes.map(byte => if byte is 'a'..='z' { byte } else { ' ' })
  letters.words().list().filter(word => word.size >= 5).map(word => word.utf8_lossy())
}
