// The turn that the trainee is putting together.
import ./moves { Move, Turn }
import ./promises { is_open, stands }
import ./transcript { Line }

pub const moves_per_turn = 3

// Adds the move, or removes it if it's already there. One way of finishing replaces another.
pub fn toggled(draft: Turn, move: Move) -> Turn {
  claim if draft.size <= moves_per_turn { result.size <= moves_per_turn }

  // A move goes in just when there's room for it, or a finish for it to replace.
  spec is_swap = is_finish(move) and draft.any(is_finish)
  claim if draft.size <= moves_per_turn {
    result.has(move) == (not draft.has(move) and (draft.size < moves_per_turn or is_swap))
  }

  // No other move comes or goes, except the finish that's replaced.
  claim every other in result { other == move or draft.has(other) }
  claim every other in draft {
    other == move or result.has(other) or (is_swap and is_finish(other))
  }

  // Nothing that was chosen goes unheard by coming after the end of the conversation.
  claim if is_heard_in_full(draft) { is_heard_in_full(result) }

  if draft.has(move) { return draft.filter(other => other != move) }
  rest = draft.filter(other => not (is_finish(move) and is_finish(other)))
  if rest.size < moves_per_turn { finish_last(rest + [move]) } else { draft }
}

// Only an open promise can be taken back. The other moves stay, in order.
pub fn without_stale_withdrawals(draft: Turn, lines: [Line]) -> Turn {
  claim every move: Move {
    result.has(move) == (draft.has(move) and if move is :withdraw(pledge) { stands(lines, pledge) })
  }

  draft.filter(move => if move is :withdraw(pledge) { is_open(lines, pledge) } else { true })
}

// She wouldn't hear anything that came after the end of the conversation.
pub fn finish_last(draft: Turn) -> Turn { draft.sorted_by(is_finish) }

fn is_finish(move: Move) -> Bool { move is :ring_up | :refuse(_) }

spec fn is_heard_in_full(turn: Turn) -> Bool {
  every at in 0..turn.size - 1 { turn[at] is not :ring_up | :refuse(_) }
}
