// Saying a turn does to her patience what its forecast told.
import ../rules/conversation { Conversation, patience_after }
import ../rules/forecast { forecast }
import ../rules/moves { Move }

pub fn forecast_comes_true(talk: Conversation, moves: [Move]) -> Bool {
  require not talk.is_over() and talk.patience() > 0
  claim result

  told = forecast(talk, moves)
  left = patience_after(talk.facts, talk.lines, moves)
  var after = talk
  after.take_turn(moves)
  prove after.patience() == left
  prove told.least <= left <= told.most
  prove (after.ending() == :walked_out) == (left == 0)

  // She never walks out without a warning, and never stays after "She would walk out".
  has_walked_out = after.ending() == :walked_out
  is_warning_right = match told.walkout() {
    :ruled_out => not has_walked_out
    :possible => told.least < told.most
    :certain => has_walked_out
  }

  told.now == talk.patience() and told.least <= after.patience() <= told.most and is_warning_right
}
