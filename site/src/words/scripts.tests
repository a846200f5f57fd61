import ../rules/conversation { replay }
import ../rules/facts { Facts, Goal, Patience }
import ../rules/moves { Question, Turn }
import ../rules/policy { Cause, Payment, Remedy }
import ./replies { exchange }

test "what each customer says agrees with her facts" {
  for customer in Customer.all {
    (lines, purchase) = (script(customer), customer.facts().purchase)
    expect lines.when_bought.contains(" {purchase.days_old} days")
    expect lines.how_paid.lower_ascii().contains(purchase.payment.name)
    expect lines.opening.contains("receipt")
  }
}

// These tables have the phrases from which a reader would infer each fact. A line needs one for
// her own fact, and none for any other. If you reword a line, read it and add its phrase here.
pub table cause_phrases(cause: Cause) -> List<Text> {
  :accident => ["drop", "fell", "the floor"]
  :defect   => [
    "by itself", "nothing happened to it", "never had so much as a knock", "like an egg",
    "ever so careful", "nobody touched it", "just standing there", "ceased to function",
  ]
}

table request_phrases(remedy: Remedy) -> List<Text> {
  :spare_base      => ["base"]
  :repair          => ["repair", "mend"]
  :repair_and_loan => ["loan", "lend", "borrow"]
  :replacement     => ["a new one", "swap it", "replace"]
  :credit          => ["store credit"]
  :refund          => ["refund", "money back"]
}

pub table goal_phrases(goal: Goal) -> List<Text> {
  :boil_today  => ["this morning", "by noon", "this afternoon", "by six", "boils today"]
  :one_visit   => ["can't come back", "no second trip"]
  :own_kettle  => ["this one to work", "this very kettle"]
  :other_model => ["a different make", "any model but"]
  :money       => ["the money"]
}

pub table payment_phrases(payment: Payment) -> List<Text> {
  :card => ["by card", "on my card", "debit card"]
  :cash => ["cash"]
  :gift => ["gift", "gave me"]
}

pub fn says(line: Str, phrases: [Text]) -> Bool {
  phrases.any(phrase => line.lower_ascii().contains(phrase))
}

// Her words at the desk, if she arrived with this much patience and is ready for the question.
fn reply(customer: Customer, patience: Patience, question: Question) -> Text {
  var turn: Turn = [:acknowledge(:apologize)]
  if question == :what_needed { turn.push(:ask(:why_hurry)) }
  turn.push(:ask(question))
  talk = replay(Facts { ..customer.facts(), patience }, [turn])
  exchange(talk, script(customer), turn.size - 1).customer
}

test "she opens by asking for her own remedy, and no other" {
  customer = Customer.all[each(0..Customer.all.size)]
  expect Remedy.all.filter(it => says(script(customer).opening, request_phrases(it)))
    == [customer.facts().asks_for]
}

test "in every mood, her answers give her own facts and no others" {
  (customer, patience) = (Customer.all[each(0..Customer.all.size)], each(1, 4, 7, 10))
  facts = customer.facts()

  cause = reply(customer, patience, :what_happened)
  expect Cause.all.filter(it => says(cause, cause_phrases(it))) == [facts.purchase.cause]
  payment = reply(customer, patience, :how_paid)
  expect Payment.all.filter(it => says(payment, payment_phrases(it))) == [facts.purchase.payment]
  need = reply(customer, patience, :what_needed)
  expect Goal.all.filter(it => says(need, goal_phrases(it))) == [facts.goal]
  age = reply(customer, patience, :when_bought)
  expect age.split(' ').list().filter_map(word => word.to_int()) == [Int(facts.purchase.days_old)]
  expect reply(customer, patience, :why_hurry).ends_with(script(customer).hurry)
}

// These can be heard by a trainee who has asked about nothing but her hurry.
pub fn talk_of_hurry(lines: Script) -> Text {
  "{lines.hurry} {lines.sympathy} {lines.relief} {lines.farewell}"
}

test "no line names the cause or the payment, except the answer that's noted as such" {
  for customer in Customer.all {
    lines = script(customer)
    elsewhere = "{lines.opening} {lines.when_bought} {lines.need} {talk_of_hurry(lines)}"
    expect Cause.all.filter(it => says("{elsewhere} {lines.how_paid}", cause_phrases(it))) == []
    expect Payment.all.filter(it => says("{elsewhere} {lines.what_happened}", payment_phrases(it)))
      == []
  }
}

// Short words are mostly "the" and "with", which tell nothing.
pub fn long_words(line: Str) -> List<Text> {
  letters = line.lower_ascii().bytes.map(byte => if byte is 'a'..='z' { byte } else { ' ' })
  letters.words().list().filter(word => word.size >= 5).map(word => word.utf8_lossy())
}

test "the trainee's sympathy borrows nothing from an answer that may not have been given" {
  for customer in Customer.all {
    lines = script(customer)

    // Jo's "nobody touched it" has nothing to do with "concrete waits for nobody".
    heard = long_words("{lines.opening} {lines.hurry} nobody")
    unheard = long_words("{lines.what_happened} {lines.when_bought} {lines.how_paid} {lines.need}")
    expect long_words(lines.sympathy).filter(word => unheard.has(word) and not heard.has(word))
      == []
  }
}

test "the notes name each need as a reader would" {
  for goal in Goal.all {
    expect Goal.all.filter(it => says(goal.label, goal_phrases(it))) == [goal]
  }
}

test "the note on her hurry is about what she said" {
  topics = ["hospital", "bottle", "at six", "island", "grave", "rent", "concrete", "ward", "bridge"]
  for customer in Customer.all {
    lines = script(customer)
    for line in [lines.hurry.replace("cemetery", "grave"), lines.hurry_note] {
      expect topics.filter(topic => says(line, [topic])) == [topics[Int(customer)]]
    }
  }
}

test "when she holds out, it's for what she opened with" {
  customer = each(Customer.marion, :priya, :jo)
  talk = replay(customer.facts(), [[:offer(:repair_and_loan)]])
  complaint = exchange(talk, script(customer), 0).customer
  expect Remedy.all.filter(it => says(complaint, request_phrases(it))) == [talk.facts.asks_for]
}
