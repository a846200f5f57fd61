import ../rules/conversation { replay }
import ../rules/strangers { numbered_shifts }

pub fn careful_turns(facts: Facts) -> List<Turn> {
  lines = careful_way(facts).lines
  List.filled_by(4, at => lines.filter(line => line.turn == at + 1).filter_map(line => line.move))
}

// The proof covers only calls that return.
test "the careful way earns 100 with each customer of the codes 1 to 1000" {
  for stranger in numbered_shifts(1000).flat_map(six => six) {
    turns = careful_turns(stranger.facts)
    expect turns.all(turn => 1 <= turn.size <= 3)
    expect total_marks(replay(stranger.facts, turns)) == 100
  }
}
