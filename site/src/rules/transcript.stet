// The transcript is all that a conversation stores. What has been learned, how much patience is
// left and how it ended are each read from it, so they can't disagree with it.
import ./clues { Clue }
import ./facts { Patience }
import ./moves { Assurance, Check, Courtesy, Jab, Manner, Move, Pledge, Question, Record }
import ./policy { Condition, Remedy }

// What she is still waiting for at the end of a turn, and the patience that the wait costs her.
pub table Need  | cost: Int {
  apology       | 2
  hurry_noticed | 1
  reason        | 1
  answer        | 1
  till          | 0
}

// A remedy is blocked when it is rung up and the till, which knows the policy, turns it down.
pub type Ending = served(Remedy) | blocked(Remedy) | refused(Manner) | walked_out

pub type Reaction =
  | answered(Question)
  | repeated(Question)
  | deflected(Question)
  | soothed(Courtesy)
  | presumed
  | sale_found
  | never_sold
  | wrong_record(Record)
  | checked(Check)
  | looked_again
  | understood(Condition)
  | unfounded(Condition)
  | irrelevant(Condition)
  | promised(Pledge)
  | declined(Remedy)
  | held_out
  | let_down(Pledge)
  | overdue
  | puzzled
  | heard_before
  | offended(Jab)
  | waiting_for(Need)
  | left(Ending)

// A line has no move if she speaks up by herself. Its patience is what she has left afterward.
pub data Line { turn: Int, move: Move?, reaction: Reaction, patience: Patience }

pub table patience_change(reaction: Reaction) -> Int {
  :soothed(:thank)                            => 1
  :soothed(_)                                 => 2
  :answered(_) or :understood(_) or :left(_)  => 0
  :sale_found or :never_sold or :checked(_)   => -1
  :deflected(_) or :presumed or :heard_before => -1
  :unfounded(_) or :irrelevant(_)             => -1
  :repeated(_) or :wrong_record(_) or :looked_again => -2
  :offended(_)                                => -3
  :promised(:assurance(_))                    => 2
  :promised(:remedy(_))                       => 0
  :held_out or :puzzled                       => -1
  :declined(_) or :let_down(_)                => -2
  :overdue                                    => -3
  :waiting_for(need)                          => -need.cost
}

pub fn Reaction.reveals(self, clue: Clue) -> Bool {
  match self {
    :answered(question) => question.clue == clue
    :sale_found => clue is :sale | :age | :payment
    :never_sold => clue is :sale
    :checked(:bench) => clue is :broken_part | :cause
    :checked(:shelf) => clue is :stock
    else => false
  }
}

pub fn has_reaction(lines: [Line], reaction: Reaction) -> Bool {
  lines.any(line => line.reaction == reaction)
}

pub fn was_offended(lines: [Line]) -> Bool { lines.any(line => line.reaction is :offended(_)) }

// She has followed a rule that leaves no remedy.
pub fn gave_real_reason(lines: [Line]) -> Bool {
  Condition.all.any(it => it.is_essential() and has_reaction(lines, :understood(it)))
}

pub fn known_clues(lines: [Line]) -> List<Clue> {
  Clue.all.filter(clue => lines.any(line => line.reaction.reveals(clue)))
}

pub fn ending_of(lines: [Line]) -> Ending? {
  if (try lines.last()).reaction is :left(ending) { ending } else { none }
}
