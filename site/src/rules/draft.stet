// The turn that the trainee is putting together.
import ./moves { Move, Turn }

pub const moves_per_turn = 3

// Adds the move, or removes it if it's already there. One way of finishing replaces another.
pub fn toggled(draft: Turn, move: Move) -> Turn {
  claim if draft.size <= moves_per_turn { result.size <= moves_per_turn }

  if draft.has(move) { return draft.filter(other => other != move) }
  rest = draft.filter(other => not (is_finish(move) and is_finish(other)))
  if rest.size < moves_per_turn { finish_last(rest + [move]) } else { draft }
}

// She wouldn't hear anything that came after the end of the conversation.
pub fn finish_last(draft: Turn) -> Turn { draft.sorted_by(is_finish) }

fn is_finish(move: Move) -> Bool { move is :ring_up | :refuse(_) }
