// Which moves make a promise, and which keep, withdraw or break it.
import ../rules/conversation { Conversation }
import ../rules/facts { satisfies }
import ../rules/moves { Pledge }
import ../rules/policy { Condition, Remedy, depends_on }
import ../rules/promises { Status, agreed_remedy, stands, ledger, settlement, status_after }
import ../rules/transcript { Line, has_reaction }
import ./learning { shows, was_shown }
import ./refusing { accepts_a_known_obstacle, was_explained }

// The ledger has an entry for each move that makes a promise and for no other, and its status comes
// from the first later line that bears on it.
pub proof fn ledger_follows_moves(talk: Conversation) {
  claim every at, _ in talk.lines {
    if pledge_made(talk, at) is not none {
      any promise in ledger(talk.lines) { promise.at == at }
    }
  }

  claim every promise in ledger(talk.lines) {
    pledge_made(talk, promise.at) == promise.pledge
      and promise.status == status_at(talk, promise.at, promise.pledge, talk.lines.size)
  }

  prove every at, line in talk.lines {
    pledge_made(talk, at) == if line.reaction is :promised(pledge) { some(pledge) } else { none }
  } by {
    promised_when_made(talk, at)
  }

  prove every promise in ledger(talk.lines) {
    promise.status == status_at(talk, promise.at, promise.pledge, talk.lines.size)
  } by {
    settled_by_moves(talk, promise.at, promise.pledge, talk.lines.size)
  }
}

// Nothing that's said later can mend a broken promise, or spoil a kept one.
pub proof fn settled_for_good(pledge: Pledge, later: [Line], count: Size) {
  require count <= later.size
  claim if status_after(pledge, later[..count]) != :open {
    status_after(pledge, later) == status_after(pledge, later[..count])
  }
}

// A promise is an offer that she accepts or an assurance that she takes, unless it's already open.
spec fn pledge_made(talk: Conversation, at: Int) -> Pledge? {
  move = try talk.lines.get(at)?.move
  has_found_sale = talk.facts.purchase.is_on_record and was_shown(talk, :sale, at)
  pledge: Pledge = match move {
    :assure(:find_sale) if has_found_sale => return none
    :assure(assurance) => :assurance(assurance)
    :offer(remedy) if would_accept(talk, at, remedy) => :remedy(remedy)
    else => return none
  }

  if stands(talk.lines[..at], pledge) { none } else { pledge }
}

// If she can't have what she asked for, she takes nothing else until she has been told why.
spec fn would_accept(talk: Conversation, end: Int, remedy: Remedy) -> Bool {
  wanted = talk.facts.asks_for
  was_told = any condition: Condition {
    depends_on(wanted, condition) and was_explained(talk, condition, end)
  }

  satisfies(remedy, talk.facts.goal)
    and (remedy == wanted or talk.facts.purchase.allows(wanted) or was_told)
}

spec fn status_at(talk: Conversation, made_at: Size, pledge: Pledge, end: Size) -> Status {
  if end <= made_at + 1 { return :open }

  so_far = status_at(talk, made_at, pledge, end - 1)
  if so_far == :open { effect_of(talk, end - 1, pledge) } else { so_far }
}

// What this line does to a promise that's still open.
spec fn effect_of(talk: Conversation, at: Int, pledge: Pledge) -> Status {
  line = talk.lines.get(at) else return :open
  is_quick = pledge == :assurance(:be_quick)
  finds_sale =
    line.move is some(move) and shows(talk, at, move, :sale) and talk.facts.purchase.is_on_record
  match line.move {
    some(:withdraw(taken_back)) if taken_back == pledge => :withdrawn
    some(:offer(_)) if pledge is :remedy(_) and pledge_made(talk, at) is not none => :withdrawn
    some(:search(_)) if pledge == :assurance(:find_sale) and finds_sale => :kept
    some(:ring_up) if agreed_remedy(talk.lines[..at]) is some(remedy) => match pledge {
      :remedy(_) | :assurance(:put_right) => if talk.facts.purchase.allows(remedy) {
        :kept
      } else {
        :broken
      }
      :assurance(:be_quick) => :kept
      :assurance(:find_sale) => :broken
    }
    some(:refuse(_)) => if is_quick { :kept } else { :broken }
    none if line.reaction == :left(:walked_out) => :broken
    none if line.reaction == :overdue and is_quick => :broken
    else => :open
  }
}

proof fn promised_when_made(talk: Conversation, at: Size) {
  require at < talk.lines.size
  claim pledge_made(talk, at)
    == if talk.lines[at].reaction is :promised(pledge) { some(pledge) } else { none }

  found_when_shown(talk, at)
  prove every condition: Condition {
    has_reaction(talk.lines[..at], :understood(condition)) == was_explained(talk, condition, at)
  } by {
    accepts_a_known_obstacle(talk, condition, at)
  }
}

proof fn settled_by_moves(talk: Conversation, made_at: Size, pledge: Pledge, end: Size) {
  require made_at < end <= talk.lines.size and talk.lines[made_at].reaction == :promised(pledge)

  spec status = status_after(pledge, talk.lines[made_at + 1..end])
  claim status == status_at(talk, made_at, pledge, end)
  claim if status == :open and pledge == :assurance(:find_sale) {
    not has_reaction(talk.lines[..end], :sale_found)
  }

  if end > made_at + 1 {
    at = end - 1
    settled_by_moves(talk, made_at, pledge, at)
    status_grows(pledge, talk.lines[made_at + 1..end])
    if status_after(pledge, talk.lines[made_at + 1..at]) == :open {
      settles_as_its_move_says(talk, at, pledge)
    }
  }
}

proof fn status_grows(pledge: Pledge, later: [Line]) {
  require later.size > 0

  spec so_far = status_after(pledge, later[..later.size - 1])
  claim status_after(pledge, later)
    == if so_far == :open { settlement(pledge, later[later.size - 1].reaction) } else { so_far }
}

proof fn settles_as_its_move_says(talk: Conversation, at: Size, pledge: Pledge) {
  require at < talk.lines.size and stands(talk.lines[..at], pledge)
  require if pledge == :assurance(:find_sale) { not has_reaction(talk.lines[..at], :sale_found) }
  claim settlement(pledge, talk.lines[at].reaction) == effect_of(talk, at, pledge)

  promised_when_made(talk, at)
  found_when_shown(talk, at)
}

proof fn found_when_shown(talk: Conversation, end: Size) {
  require end <= talk.lines.size
  claim has_reaction(talk.lines[..end], :sale_found)
    == (talk.facts.purchase.is_on_record and was_shown(talk, :sale, end))

  if end > 0 { found_when_shown(talk, end - 1) }
}
