import ../guarantees/careful { careful_turns }
import ./conversation { replay }
import ./facts { Facts }
import ./samples { hear_her_out, talk_with }
import ./strangers { numbered_shifts }

fn shifts() -> List<List<Facts>> { numbered_shifts(50).map(six => six.map(it => it.facts)) }

fn habit(remark: Remark, receipts: Size) -> Habit { Habit { remark, receipts } }

test "the careful way is ready for the desk, with one promise kept for each customer served" {
  for six in shifts() {
    expect report_on(six.map(facts => replay(facts, careful_turns(facts)))) == Report {
      totals: [100, 100, 100, 100, 100, 100],
      average: 100,
      shortfalls: [],
      overspend: 0,
      kept: six.count(facts => not facts.purchase.allows_nothing()),
      withdrawn: 0,
      broken: 0,
      habits: [],
    }
  }
}

test "refusing all six kindly fails on the average and on the totals, and shows its habits" {
  for six in shifts() {
    report = report_on(six.map(facts => replay(facts, [[:refuse(:kindly)]])))
    expect report.totals == six.map(facts => if facts.purchase.allows_nothing() { 49 } else { 30 })
    expect report.shortfalls == [:low_average, :low_totals(6)]
    if six.count(facts => facts.purchase.allows_nothing()) == 1 {
      expect report.average == 33 and report.habits == [habit(:slip(:hurry_missed), 5)]
    } else {
      expect report.average == 36
      expect report.habits == [
        habit(:slip(:hurry_missed), 4),
        habit(:slip(:no_reason), 2),
        habit(:hold(:guessed_refusal), 2),
      ]
    }
  }
}

test "one flat refusal is enough for “Not yet”, whatever the average" {
  for six in shifts() {
    rest = six[1..].map(facts => replay(facts, careful_turns(facts)))
    report = report_on([replay(six[0], [[:refuse(:flatly)]])] + rest)
    expect report.average == if six[0].purchase.allows_nothing() { 91 } else { 85 }
    expect report.shortfalls == [:low_totals(1)] and report.habits == []
  }
}

test shortfalls_of {
  [100, 100, 100, 50, 50, 50], 0   => []
  [75, 75, 75, 75, 75, 75], 0      => []
  [75, 75, 75, 75, 75, 74], 0      => [:low_average]
  [100, 100, 100, 100, 100, 49], 0 => [:low_totals(1)]
  [100, 100, 100, 50, 50, 49], 0   => [:low_average, :low_totals(1)]
  [90, 100, 100, 100, 100, 100], 1 => []
  [90, 90, 100, 100, 100, 100], 2  => [:rudeness(2)]
  [90, 90, 90, 50, 50, 49], 3      => [:low_average, :low_totals(1), :rudeness(3)]
}

expect average_of([75, 75, 75, 75, 75, 74]) == 74

test "only those who were served add to the overspend, and one receipt doesn't make a habit" {
  talks = [
    talk_with(:agnes, [
      hear_her_out,
      [:search(:serials), :check(:bench), :offer(:repair_and_loan)],
      [:ring_up],
    ]),
    talk_with(:marion, [
      hear_her_out,
      [:search(:cards), :check(:bench), :explain(:within_30_days)],
      [:offer(:repair_and_loan), :offer(:credit), :ring_up],
    ]),
    talk_with(:wen, [hear_her_out, [:offer(:refund), :ring_up]]),
    talk_with(:tamsin, [
      hear_her_out,
      [:ask(:receipt), :ask(:receipt), :ask(:receipt)],
      [:snap(:accuse)],
    ]),
    talk_with(:dot, [[:ask(:what_happened), :explain(:defective), :refuse(:kindly)]]),
    talk_with(:beatrix, [[:ask(:when_bought), :explain(:within_year), :refuse(:kindly)]]),
  ]
  expect talks.map(talk => talk.ending()) == [
    :served(:repair_and_loan), :served(:credit), :blocked(:refund), :walked_out, :refused(:kindly),
    :refused(:kindly),
  ]
  expect times_made(talks[3], :repeat) == 3

  report = report_on(talks)
  expect report.overspend == 34 and report.habits == []
  expect (report.kept, report.withdrawn, report.broken) == (2, 1, 1)
}

test "rudeness is counted by receipts, and not by rude moves" {
  twice = talk_with(:dot, [[:snap(:accuse), :refuse(:flatly)]])
  kind = talk_with(:dot, [[:refuse(:kindly)]])
  expect report_on([twice, kind]).shortfalls == [:low_average, :low_totals(2)]
  expect report_on([twice, kind, twice]).shortfalls.last() == :rudeness(2)
}

test "the most frequent habit comes first, even if it's lower on the receipt" {
  (curt, kind) = (talk_with(:dot, [[:refuse(:flatly)]]), talk_with(:marion, [[:refuse(:kindly)]]))
  expect report_on([kind, kind, curt, curt, curt]).habits == [
    habit(:slip(:no_reason), 3),
    habit(:slip(:no_apology), 3),
    habit(:slip(:rudeness), 3),
    habit(:hold(:no_courtesy), 3),
    habit(:hold(:guessed_refusal), 3),
    habit(:slip(:hurry_missed), 2),
  ]
}

test "a hold that no receipt prints, since the sum fails by itself, isn't a habit" {
  curt = talk_with(:marion, [[:refuse(:flatly)]])
  expect report_on([curt, curt]).habits.map(it => it.remark)
    == [:slip(:hurry_missed), :slip(:no_apology), :slip(:rudeness)]
}
