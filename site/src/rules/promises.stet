// The ledger of promises, which is read from the transcript. A promise is made when she takes an
// assurance or accepts an offer, and the first later line that bears on it settles it for good.
import ./moves { Pledge }
import ./policy { Remedy }
import ./transcript { Ending, Line, Reaction, ending_of }

// A promise to be quick allows this many turns after the one in which it's made.
pub const quick_turns = 3

pub type Status = open | kept | withdrawn | broken

// `at` is the position in the transcript of the line that made the promise.
pub data Promise { key at: Size, turn: Int, pledge: Pledge, status: Status }

pub fn ledger(lines: [Line]) -> List<Promise> {
  // Every promise that was made is listed, once, and nothing else is.
  claim every at, line in lines {
    if line.reaction is :promised(_) {
      any promise in result { promise.at == at }
    }
  }

  claim result.size == lines.count(line => line.reaction is :promised(_))
  claim every promise in result { is_entry(lines, promise) }

  // Once she has left, each is kept, withdrawn or broken.
  claim if ending_of(lines) is not none {
    every promise in result { promise.status != :open }
  }

  var promises = List<Promise>()
  for at, line in lines {
    if line.reaction is :promised(pledge) {
      status = status_after(pledge, lines[at + 1..])
      promises.push(Promise { at, turn: line.turn, pledge, status })
    }
  }

  promises
}

spec fn is_entry(lines: [Line], promise: Promise) -> Bool {
  promise.at < lines.size
    and lines[promise.at].reaction == :promised(promise.pledge)
    and lines[promise.at].turn == promise.turn
    and promise.status == status_after(promise.pledge, lines[promise.at + 1..])
}

pub fn status_after(pledge: Pledge, later: [Line]) -> Status {
  claim if ending_of(later) is not none { result != :open }
  claim (result == :open) == (every line in later { settlement(pledge, line.reaction) == :open })

  // A remedy counts as kept only if she really left with it.
  claim if result == :kept and pledge is :remedy(remedy) {
    any line in later { line.reaction == :left(:served(remedy)) }
  }

  at = later.find_where(line => settlement(pledge, line.reaction) != :open) else return :open
  settlement(pledge, later[at].reaction)
}

pub fn settlement(pledge: Pledge, reaction: Reaction) -> Status {
  match reaction {
    :let_down(taken_back) if taken_back == pledge => :withdrawn
    // She gets one remedy, so agreeing on another withdraws the first.
    :promised(:remedy(_)) if pledge is :remedy(_) => :withdrawn
    :sale_found if pledge == :assurance(:find_sale) => :kept
    :overdue if pledge == :assurance(:be_quick) => :broken
    :left(ending) => if delivers(ending, pledge) { :kept } else { :broken }
    else => :open
  }
}

fn delivers(ending: Ending, pledge: Pledge) -> Bool {
  match pledge {
    :remedy(remedy) => ending == :served(remedy)
    :assurance(:put_right) => ending is :served(_)
    :assurance(:be_quick) => ending != :walked_out
    :assurance(:find_sale) => false
  }
}

pub fn open_promises(lines: [Line]) -> List<Promise> {
  ledger(lines).filter(promise => promise.status == :open)
}

pub fn is_open(lines: [Line], pledge: Pledge) -> Bool {
  claim result == stands(lines, pledge)

  open_promises(lines).any(promise => promise.pledge == pledge)
}

// This has been promised, and no later line has settled it.
pub spec fn stands(lines: [Line], pledge: Pledge) -> Bool {
  any at, line in lines {
    line.reaction == :promised(pledge) and status_after(pledge, lines[at + 1..]) == :open
  }
}

pub fn agreed_remedy(lines: [Line]) -> Remedy? {
  // She is never counting on two remedies at once.
  claim every remedy: Remedy { (result == remedy) == stands(lines, :remedy(remedy)) }

  for promise in open_promises(lines) {
    if promise.pledge is :remedy(remedy) { return remedy }
  }

  none
}

// Whether a promise to be quick runs out if she is still at the desk when this turn ends.
pub fn is_overdue(lines: [Line], turn: Int) -> Bool {
  claim result == has_run_out(lines, turn)

  open_promises(lines)
    .any(it => it.pledge == :assurance(:be_quick) and turn - it.turn >= quick_turns)
}

pub spec fn has_run_out(lines: [Line], turn: Int) -> Bool {
  quick = Pledge.assurance(:be_quick)
  any at, line in lines {
    line.reaction == :promised(quick)
      and status_after(quick, lines[at + 1..]) == :open
      and turn >= line.turn + 3
  }
}
