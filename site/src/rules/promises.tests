import ./moves { Move, Turn }
import ./samples { sorry, talk_with }

const no_refund: Turn = [sorry, :search(:cards), :explain(:within_30_days)]

fn statuses(turns: [Turn]) -> List<Status> {
  ledger(talk_with(:marion, turns).lines).map(promise => promise.status)
}

fn ending(turns: [Turn]) -> Ending? { talk_with(:marion, turns).ending() }

test "an accepted offer stays open until it is rung up" {
  expect statuses([no_refund, [:offer(:credit)]]) == [:open]
  expect statuses([no_refund, [:offer(:credit), :ring_up]]) == [:kept]
  expect statuses([no_refund, [:offer(:credit), :refuse(:kindly)]]) == [:broken]
}

test "an offer that she declines or holds out against is no promise, and can't be rung up" {
  expect statuses([no_refund, [:offer(:repair)]]).is_empty()
  expect statuses([[:offer(:credit)]]).is_empty()
  expect ending([[:offer(:credit), :ring_up]]) is none
}

test "the till blocks a forbidden remedy, which breaks the promise" {
  expect ending([[:offer(:refund), :ring_up]]) == :blocked(:refund)
  expect statuses([[:assure(:put_right), :offer(:refund), :ring_up]]) == [:broken, :broken]
}

test "a promise is withdrawn by taking it back, or by agreeing on another remedy" {
  expect statuses([[:offer(:refund), :withdraw(:remedy(:refund)), :offer(:refund)]])
    == [:withdrawn, :open]
  expect statuses([no_refund, [:offer(:refund), :offer(:credit), :ring_up]]) == [:withdrawn, :kept]
  expect statuses([[:assure(:put_right), :offer(:refund), :withdraw(:assurance(:put_right))]])
    == [:withdrawn, :open]
}

test "saying the same promise twice makes one promise" {
  expect statuses([[:assure(:be_quick), :assure(:be_quick)]]) == [:open]
}

test "a promise to find the sale is kept only by finding it" {
  expect statuses([[:assure(:find_sale), :search(:cards)]]) == [:kept]
  expect statuses([[:assure(:find_sale), :search(:members), :refuse(:kindly)]]) == [:broken]
}

test "a promise to be quick allows exactly three more turns" {
  start: List<Turn> = [[sorry, :assure(:be_quick)], [:ask(:how_paid)], [:ask(:when_bought)]]
  expect statuses(start) == [:open]
  expect statuses(start + [[:refuse(:kindly)]]) == [:kept]
  expect statuses(start + [[:ask(:what_happened)]]) == [:broken]
  expect statuses(start + [[:ask(:what_happened)], [:refuse(:kindly)]]) == [:broken]
}

test "walking out breaks whatever was still open" {
  jab = Move.snap(:calm_down)
  expect statuses([[:assure(:be_quick), :offer(:refund), jab], [jab, jab, jab]])
    == [:broken, :broken]
}
