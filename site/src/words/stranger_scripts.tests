import ../rules/conversation { replay }
import ../rules/customers { Customer }
import ../rules/model_answer { model_turns }
import ../rules/policy { Remedy }
import ../rules/strangers { Hurry, Voice, numbered_shifts }
import ./reading { borrowed_words, expect_no_stray_facts, expect_true_answers }
import ./replies { exchange }
import ./scripts { script_of }

pub fn many_strangers() -> List<Stranger> { numbered_shifts(200).flat_map(six => six) }

test "these strangers have every voice with every hurry, cause and payment" {
  everyone = many_strangers()
  expect Set.of(everyone.map(it => (it.voice, it.hurry))).size == Voice.all.size * Hurry.all.size
  expect Set.of(everyone.map(it => (it.voice, it.facts.purchase.cause))).size == Voice.all.size * 2
  expect Set.of(everyone.map(it => (it.voice, it.facts.purchase.payment))).size
    == Voice.all.size * 3
}

test "she opens with no receipt, and asks for her own remedy" {
  for stranger in many_strangers() {
    opening = stranger_script(stranger).opening
    named = Remedy.all.filter(it => opening.contains(it.phrase))

    // "A repair with a loan kettle" begins with "a repair".
    expect named.max_by(it => it.phrase.size) == stranger.facts.asks_for
    expect named.size == if stranger.facts.asks_for == :repair_and_loan { 2 } else { 1 }
    expect opening.contains("receipt")
  }
}

test "calm or fuming, her answers give her own facts and no others" {
  patience = each(1, 7)
  for stranger in many_strangers() {
    expect_true_answers(stranger.facts, stranger_script(stranger), patience)
  }
}

test "no line names the cause or the payment, except the answer that's noted as such" {
  for stranger in many_strangers() {
    expect_no_stray_facts(stranger.facts, stranger_script(stranger))
  }
}

// The desk says that credit lets her pick a kettle in the store, which sounds like one visit.
test "whoever can't come back says that credit won't do" {
  for hurry in Hurry.all.filter(it => it.goal == :one_visit) {
    expect predicament(hurry).need.contains("credit")
  }
}

test "the trainee's sympathy borrows nothing from a need that may not have been given" {
  for plight in Hurry.all.map(predicament) {
    expect borrowed_words(plight.sympathy, "{plight.hurry} kettle", plight.need) == []
  }
}

test "her farewell is glad just when she is served" {
  for stranger in many_strangers() {
    talk = replay(stranger.facts, model_turns(stranger.facts))
    last_words = exchange(talk, stranger_script(stranger), talk.lines.size - 1).customer
    plight = predicament(stranger.hurry)
    expect last_words
      == if talk.ending() is some(:served(_)) { plight.if_served } else { plight.if_refused }
  }
}

test "no stranger has the name or the hurry of one of the nine, and no two hurries are alike" {
  nine = Customer.all.map(script_of)
  expect many_strangers().all(stranger => nine.all(it => it.name != stranger.name))
  notes = Hurry.all.map(it => predicament(it).note) + nine.map(it => it.hurry_note)
  expect Set.of(notes).size == Hurry.all.size + 9
}
