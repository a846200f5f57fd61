// Turns and conversations that many tests start from.
import ./conversation { Conversation, replay }
import ./customers { Customer }
import ./moves { Move, Turn }

pub const sorry = Move.acknowledge(:apologize)

// The usual opening, which anyone takes well.
pub const hear_her_out: Turn = [sorry, :ask(:why_hurry), :acknowledge(:acknowledge_hurry)]

// All the turns of a customer who is sent away at once.
pub const refused: List<Turn> = [[:refuse(:kindly)]]

pub fn talk_with(customer: Customer, turns: [Turn]) -> Conversation {
  replay(customer.facts(), turns)
}
