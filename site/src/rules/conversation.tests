import ./customers { Customer }
import ./samples { sorry, talk_with }

fn reactions(customer: Customer, turns: [Turn]) -> List<Reaction> {
  talk_with(customer, turns).lines.map(line => line.reaction)
}

test "she confides her hurry after an apology, and her need after that" {
  expect reactions(:marion, [
    [:ask(:why_hurry), sorry, :ask(:what_needed)],
    [:ask(:why_hurry), :ask(:what_needed)],
  ])
    == [
      :deflected(:why_hurry), :soothed(:apologize), :deflected(:what_needed),
      :waiting_for(:hurry_noticed), :answered(:why_hurry), :answered(:what_needed),
      :waiting_for(:hurry_noticed),
    ]
}

test "a question is repeated if she has answered it, or said so as she arrived" {
  conversation = talk_with(:marion, [[:ask(:how_paid), :ask(:how_paid), :ask(:receipt)]])
  expect conversation.lines.map(line => (line.reaction, Int(line.patience))) == [
    (:answered(:how_paid), 9), (:repeated(:how_paid), 7), (:repeated(:receipt), 5),
    (:waiting_for(:apology), 3),
  ]
}

test "a sale is found only in the record for how it was paid" {
  expect talk_with(:marion, [[:search(:members), :search(:serials)]]).known().is_empty()
  expect talk_with(:marion, [[:search(:cards)]]).known() == [:age, :payment, :sale]
  expect reactions(:jo, [[:search(:serials), :search(:serials)]])[..2]
    == [:never_sold, :looked_again]
}

test "a rule is understood only if it's known to stand in her way" {
  limit = Move.explain(:within_30_days)
  expect reactions(:marion, [
    [sorry, limit, :ask(:when_bought)],
    [:explain(:within_year), limit, limit],
  ])
    == [
      :soothed(:apologize), :unfounded(:within_30_days), :answered(:when_bought),
      :waiting_for(:hurry_noticed), :irrelevant(:within_year), :understood(:within_30_days),
      :heard_before, :waiting_for(:hurry_noticed),
    ]
}

test "she presses for one unmet need after another" {
  said = reactions(:marion, [
    [:ask(:when_bought)],
    [sorry],
    [:ask(:why_hurry), :acknowledge(:acknowledge_hurry)],
    [:explain(:within_30_days)],
  ])
  expect said.filter(it => it is :waiting_for(_)) == [
    :waiting_for(:apology), :waiting_for(:hurry_noticed), :waiting_for(:reason),
    :waiting_for(:answer),
  ]
}

test "she walks out in the middle of a turn, and hears nothing more" {
  expect reactions(:beatrix, [[:snap(:accuse), :snap(:calm_down), sorry], [sorry]])
    == [:offended(:accuse), :offended(:calm_down), :left(:walked_out)]
}

test "going back to an earlier turn brings the same replies" (
  customer: Customer,
  turns: List<Turn>,
) {
  whole = talk_with(customer, turns)
  for count in 0..=turns.size {
    expect whole.lines.starts_with(talk_with(customer, turns[..count]).lines)
  }
}

test "once she has accepted an offer she waits only for the till, until it's taken back" {
  said = reactions(:tamsin, [[:offer(:refund)], [:withdraw(:remedy(:refund))]])
  expect said.filter(it => it is :waiting_for(_)) == [:waiting_for(:till), :waiting_for(:apology)]
}
