// What is saved about each customer. Only the trainee's turns are kept, and the conversation is
// replayed from them.
import json { Json }
import ./conversation { replay }
import ./facts { Facts }
import ./marks/total { total_marks }
import ./moves { Turn }

pub data Progress is Json { turns: List<Turn> = [], best_marks: Int? = none }

pub fn Progress.take_turn(edit self, facts: Facts, turn: Turn) {
  claim if old @best_marks is some(before) { @best_marks is some(after) and after >= before }
  claim if replay(facts, old @turns).is_over() {
    self == old self
  } else {
    @turns == old @turns + [turn]
  }

  // Another tab may have finished this conversation.
  var talk = replay(facts, @turns)
  if talk.is_over() { return }

  @turns.push(turn)
  talk.take_turn(turn)
  if talk.is_over() { @best_marks = max(@best_marks else 0, total_marks(talk)) }
}
