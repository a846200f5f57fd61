const thanks = Move.acknowledge(:thank)

expect toggled([:ring_up], thanks) == [thanks, :ring_up]
expect toggled([thanks, :ring_up], thanks) == [:ring_up]

test "a full turn takes no more moves, but its finish can be swapped" {
  full: Turn = [thanks, :offer(:refund), :ring_up]
  expect toggled(full, :check(:bench)) == full
  expect toggled(full, :refuse(:kindly)) == [thanks, :offer(:refund), :refuse(:kindly)]
}

test "however a turn is built, its other moves stay in the order chosen" (clicks: List<Move>) {
  var draft: Turn = [], in_order: Turn = []
  for move in clicks {
    draft = toggled(draft, move)
    in_order = (in_order.filter(it => it != move) + [move]).filter(it => draft.has(it))
    expect draft.filter(it => not is_finish(it)) == in_order.filter(it => not is_finish(it))
  }
}
