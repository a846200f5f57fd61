import ../rules/marks { total_marks }
import ../rules/strangers { numbered_shifts }

test "the careful way earns 100 with each customer of the codes 1 to 1000" {
  for stranger in numbered_shifts(1000).flat_map(six => six) {
    expect total_marks(replay(stranger.facts, careful_turns(stranger.facts))) == 100
  }
}
