// A conversation with one customer, which moves on a turn at a time.
import ./clues { Clue, Verdict, clue_for, verdict }
import ./facts { Facts, Patience, max_patience, satisfies }
import ./moves { Move, Turn }
import ./promises { has_run_out, is_overdue }
import ./reactions { react, unmet_need }
import ./transcript { Ending, Line, Reaction, ending_of, known_clues, patience_change }

pub type Conversation { pub readonly facts: Facts, pub readonly lines: List<Line> }
  claim every line in @lines { is_sound(@facts, line.reaction) }
  claim every line in @lines { is_founded(@facts, @lines, line.reaction) }
  // Nothing is said after she has left.
  claim every at in 0..@lines.size - 1 { @lines[at].reaction is not :left(_) }
  claim every at, line in @lines { follows(@facts, @lines[..at], line.move, line.reaction) }
  claim every at, line in @lines { tracks_patience(@facts, @lines[..at], line) }
  claim if @lines.last() is some(last) { last.patience > 0 or last.reaction is :left(_) }
  // She never calls a promise to be quick overdue before its three more turns are up.
  claim every at, line in @lines {
    if line.reaction == :overdue { has_run_out(@lines[..at], line.turn) }
  }

// Each line has her reaction to its own move, which all the lemmas in ../guarantees start from. By
// herself she only waits, finds a promise overdue or walks out.
spec fn follows(facts: Facts, earlier: [Line], move: Move?, reaction: Reaction) -> Bool {
  match move {
    some(made) => reaction == react(facts, earlier, made)
    none => reaction is :overdue | :left(:walked_out)
      or reaction == :waiting_for(unmet_need(facts, earlier))
  }
}

// Only her reactions change her patience, and she walks out just when it runs out.
spec fn tracks_patience(facts: Facts, earlier: [Line], line: Line) -> Bool {
  before = earlier.last()?.patience else facts.patience
  line.patience == (before + patience_change(line.reaction)).clamp(0, 12)
    and (line.reaction == :left(:walked_out)) == (earlier.size > 0 and before == 0)
}

// The transcript has just these moves, in order, up to the point where she left.
spec fn records(lines: [Line], moves: [Move]) -> Bool {
  heard = moves_in(lines)
  heard.size <= moves.size
    and heard == moves[..heard.size]
    and (heard.size == moves.size or ending_of(lines) is not none)
}

spec fn moves_in(lines: [Line]) -> [Move] { lines.filter_map(line => line.move) }

// She agrees only to what would satisfy her, and is given only what the policy allows.
spec fn is_sound(facts: Facts, reaction: Reaction) -> Bool {
  match reaction {
    :promised(:remedy(remedy)) => satisfies(remedy, facts.goal)
    :left(:served(remedy)) => satisfies(remedy, facts.goal) and facts.purchase.allows(remedy)
    :left(:blocked(remedy)) => not facts.purchase.allows(remedy)
    else => true
  }
}

// She accepts a rule as a reason only if it has been found to stand in her way.
spec fn is_founded(facts: Facts, lines: [Line], reaction: Reaction) -> Bool {
  match reaction {
    :understood(condition) => not facts.purchase.meets(condition)
      and (any line in lines { line.reaction.reveals(clue_for(condition)) })
    else => true
  }
}

pub fn Conversation.new(facts: Facts) -> Conversation { Conversation { facts, lines: [] } }

// The same turns always bring the same replies, since nothing here can reach a clock, a random
// number or anything else outside its arguments.
pub fn replay(facts: Facts, turns: [Turn]) -> Conversation uses nothing {
  claim result.facts == facts
  claim records(result.lines, turns.flat_map(moves => moves))

  var conversation = Conversation(facts)
  for at, turn in turns {
    invariant records(conversation.lines, turns[..at].flat_map(moves => moves))

    conversation.take_turn(turn)
  }

  conversation
}

// She reacts to each move in order, and hears no more of them once she has left.
pub fn Conversation.take_turn(edit self, moves: [Move]) {
  claim @facts == old @facts
  claim @lines.starts_with(old @lines)
  claim records(@lines, moves_in(old @lines) + moves)
  claim if old @is_over() { @lines == old @lines }

  // The turn has the next number, and she hears its moves before she finds anything overdue.
  spec start = (old @lines).size
  claim if not old @is_over() { @turns_taken() == old @turns_taken() + 1 }
  claim every at in start..@lines.size { @lines[at].turn == old @turns_taken() + 1 }
  claim every at in start..@lines.size { is_in_place(@lines, start, moves, at) }
  claim @is_over() or @lines.last()?.reaction is some(:waiting_for(_))

  // A promise to be quick doesn't outlast its deadline.
  claim not has_run_out(@lines, @turns_taken())

  // The forecast relies on this.
  claim if patience_after(@facts, old @lines, moves) returns left { @patience() == left }

  turn = @turns_taken() + 1
  for at, move in moves {
    invariant @is_over() or @lines.size == start + at
    invariant if patience_after.given(@facts, old @lines, moves).reaches(at) {
      @lines == patience_after.given(@facts, old @lines, moves).after(at).lines
    }

    @add(turn, move, react(@facts, @lines, move))
  }

  if is_overdue(@lines, turn) { @add(turn, none, :overdue) }
  @add(turn, none, :waiting_for(unmet_need(@facts, @lines)))
}

// A turn's lines are its moves, then any complaint that it's overdue, and then her wait. She may
// walk out after any of them.
spec fn is_in_place(lines: [Line], start: Int, moves: [Move], at: Int) -> Bool {
  end = start + moves.size
  match lines[at].reaction {
    :left(:walked_out) => true
    :overdue => at == end
    :waiting_for(_) => at == end or (at == end + 1 and lines[end].reaction == :overdue)
    else => at < end and lines[at].move == moves[at - start]
  }
}

fn Conversation.add(edit self, turn: Int, move: Move?, reaction: Reaction) {
  proved require is_sound(@facts, reaction) and is_founded(@facts, @lines, reaction)
  proved require follows(@facts, @lines, move, reaction)
  proved require if reaction == :overdue { has_run_out(@lines, turn) }
  proved require reaction != :left(:walked_out)
  claim if old @is_over() { @lines == old @lines }
  claim if not old @is_over() and move is some(made) {
    moves_in(@lines) == moves_in(old @lines) + [made]
  }

  claim if move is none { moves_in(@lines) == moves_in(old @lines) }

  add_line(@facts, edit @lines, turn, move, reaction)
}

fn add_line(facts: Facts, edit lines: List<Line>, turn: Int, move: Move?, reaction: Reaction) {
  if ending_of(lines) is not none { return }

  patience = (patience_left(facts, lines) + patience_change(reaction)).clamp(0, max_patience)
  lines.push(Line { turn, move, reaction, patience })
  if patience == 0 and reaction is not :left(_) {
    lines.push(Line { turn, move: none, reaction: :left(:walked_out), patience })
  }
}

fn patience_left(facts: Facts, lines: [Line]) -> Patience {
  lines.last()?.patience else facts.patience
}

// What `take_turn` would leave her with, if her facts were these. They needn't fit her earlier
// reactions, so it works on bare lines and not on a Conversation.
pub fn patience_after(facts: Facts, earlier: [Line], moves: [Move]) -> Patience {
  turn = (earlier.last()?.turn else 0) + 1
  var lines: List<Line> = earlier
  for move in moves {
    add_line(facts, edit lines, turn, move, react(facts, lines, move))
  }

  if is_overdue(lines, turn) { add_line(facts, edit lines, turn, none, :overdue) }
  add_line(facts, edit lines, turn, none, :waiting_for(unmet_need(facts, lines)))
  patience_left(facts, lines)
}

pub fn Conversation.turns_taken(self) -> Int { @lines.last()?.turn else 0 }
pub fn Conversation.patience(self) -> Patience { patience_left(@facts, @lines) }
pub fn Conversation.known(self) -> List<Clue> { known_clues(@lines) }
pub fn Conversation.ending(self) -> Ending? { ending_of(@lines) }
pub fn Conversation.is_over(self) -> Bool { @ending() is not none }

pub fn Conversation.patience_before(self, at: Size) -> Patience {
  if at == 0 { @facts.patience } else { @lines[at - 1].patience }
}

pub fn Conversation.starts_turn(self, at: Size) -> Bool {
  at == 0 or @lines[at - 1].turn != @lines[at].turn
}

// If this line is an offer, what the trainee could have known about it when it was made.
pub fn Conversation.offer_verdict(self, at: Size) -> Verdict? {
  some(:offer(remedy)) = @lines[at].move else return none
  verdict(@facts.purchase, known_clues(@lines[..at]), remedy)
}
