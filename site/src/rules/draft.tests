const thanks = Move.acknowledge(:thank)

expect toggled([:ring_up], thanks) == [thanks, :ring_up]
expect toggled([thanks, :ring_up], thanks) == [:ring_up]

test "a full turn takes no more moves, but its finish can be swapped" {
  full: Turn = [thanks, :offer(:refund), :ring_up]
  expect toggled(full, :check(:bench)) == full
  expect toggled(full, :refuse(:kindly)) == [thanks, :offer(:refund), :refuse(:kindly)]
}
