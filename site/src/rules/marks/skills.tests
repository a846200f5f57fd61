import ../customers { Customer }
import ../moves { Move, Turn }
import ../policy { Remedy }
import ../samples { hear_her_out, talk_with }

const look_into_it: Turn = [:ask(:what_happened), :search(:cards), :explain(:within_30_days)]
const dropped: Turn = [:ask(:what_happened), :explain(:defective)]
const lend: Turn = [:offer(:repair_and_loan), :ring_up]

fn marks(customer: Customer, turns: [Turn]) -> List<Int> {
  talk = talk_with(customer, turns)
  expect talk.is_over()
  Skill.all.map(skill => marks_for(talk, skill))
}

test "the cheapest remedy earns full marks, and a dearer one earns less" {
  expect marks(:marion, [hear_her_out, look_into_it, lend]) == [40, 15, 15, 15, 15]

  // The credit costs $48 where $19 would have done.
  expect marks(:marion, [hear_her_out, look_into_it, [:offer(:credit), :ring_up]])
    == [40, 5, 15, 15, 15]
}

test "a courteous refusal earns full marks for each kind of hopeless case" {
  full: List<Int> = [40, 15, 15, 15, 15]
  expect marks(:dot, [dropped, [:refuse(:kindly)]]) == full
  expect marks(:jo, [[:search(:serials), :explain(:on_record), :refuse(:kindly)]]) == full
  expect marks(:beatrix, [[:ask(:when_bought), :explain(:within_year), :refuse(:kindly)]]) == full
}

test "a refusal loses marks for being flat, or for giving a lesser reason" {
  expect marks(:dot, [dropped, [:refuse(:flatly)]]) == [40, 15, 15, 0, 15]
  expect marks(:dot, [hear_her_out, dropped, [:refuse(:flatly)]]) == [40, 15, 15, 5, 15]
  lesser: Turn = [:ask(:when_bought), :explain(:within_90_days), :refuse(:kindly)]
  expect marks(:beatrix, [lesser]) == [40, 15, 0, 15, 15]
}

test "refusing someone who is owed a remedy fails" {
  expect marks(:marion, [hear_her_out, look_into_it, [:refuse(:kindly)]]) == [0, 0, 15, 15, 15]
}

test "a lucky guess is still a rash offer, even if it is checked afterward" {
  guess: Turn = [:ask(:when_bought), :explain(:within_30_days), :offer(:repair_and_loan)]
  check: Turn = [:ask(:what_happened), :search(:cards), :ring_up]
  expect marks(:marion, [hear_her_out, guess, check]) == [40, 15, 15, 15, 5]
}

test "missing her hurry, ignoring it and repeating a question each cost marks" {
  expect marks(:marion, [look_into_it, lend]) == [40, 15, 0, 10, 15]
  careless: Turn = [:acknowledge(:apologize), :ask(:why_hurry), :ask(:receipt)]
  expect marks(:marion, [careless, look_into_it, lend]) == [40, 15, 10, 10, 15]
}

// The shares are 11.05 for $19 over $14, 4.74 for $19 over $6 and 7.92 for $36 over $19.
test "an overspend earns 15 times the cheapest cost over the cost paid, rounded down" {
  (customer, reason, remedy, earned): (Customer, Turn, Remedy, Int) = each(
    (:agnes, [], :repair_and_loan, 11),
    (:priya, [:explain(:within_90_days)], :repair_and_loan, 4),
    (:marion, [:explain(:within_30_days)], :replacement, 7),
  )
  turns: List<Turn> = [hear_her_out, [:ask(:when_bought)] + reason, [:offer(remedy), :ring_up]]
  expect marks(customer, turns)[Int(Skill.cost)] == earned
}
