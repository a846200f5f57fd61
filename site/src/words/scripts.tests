import ../rules/facts { Goal }
import ../rules/policy { Remedy }
import ../rules/samples { talk_with }
import ./reading {
  borrowed_words, expect_no_stray_facts, expect_true_answers, goal_phrases, request_phrases, says,
}
import ./replies { exchange }

test "what each customer says agrees with her facts" {
  for customer in Customer.all {
    (script, purchase) = (script_of(customer), customer.facts().purchase)
    expect script.when_bought.contains(" {purchase.days_old} days")
    expect script.how_paid.lower_ascii().contains(purchase.payment.name)
    expect script.opening.contains("receipt")
  }
}

test "she opens by asking for her own remedy, and no other" {
  customer = Customer.all[each(0..Customer.all.size)]
  expect Remedy.all.filter(it => says(script_of(customer).opening, request_phrases(it)))
    == [customer.facts().asks_for]
}

test "in every mood, her answers give her own facts and no others" {
  customer = Customer.all[each(0..Customer.all.size)]
  expect_true_answers(customer.facts(), script_of(customer), each(1, 4, 7, 10))
}

test "no line names the cause or the payment, except the answer that's noted as such" {
  for customer in Customer.all { expect_no_stray_facts(customer.facts(), script_of(customer)) }
}

test "the trainee's sympathy borrows nothing from an answer that may not have been given" {
  for customer in Customer.all {
    script = script_of(customer)

    // Jo's "nobody touched it" has nothing to do with "concrete waits for nobody".
    heard = "{script.opening} {script.hurry} nobody"
    unheard = "{script.what_happened} {script.when_bought} {script.how_paid} {script.need}"
    expect borrowed_words(script.sympathy, heard, unheard) == []
  }
}

test "the notes name each need as a reader would" {
  for goal in Goal.all {
    expect Goal.all.filter(it => says(goal.label, goal_phrases(it))) == [goal]
  }
}

test "the note on her hurry is about what she said" {
  topics = ["hospital", "bottle", "at six", "island", "grave", "rent", "concrete", "ward", "bridge"]
  for customer in Customer.all {
    script = script_of(customer)
    for line in [script.hurry.replace("cemetery", "grave"), script.hurry_note] {
      expect topics.filter(topic => says(line, [topic])) == [topics[Int(customer)]]
    }
  }
}

test "when she holds out, it's for what she opened with" {
  customer = each(Customer.marion, :priya, :jo)
  talk = talk_with(customer, [[:offer(:repair_and_loan)]])
  complaint = exchange(talk, script_of(customer), 0).customer
  expect Remedy.all.filter(it => says(complaint, request_phrases(it))) == [talk.facts.asks_for]
}
