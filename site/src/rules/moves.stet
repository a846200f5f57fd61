// The choices that the trainee builds a turn from.
import ./clues { Clue }
import ./policy { Condition, Payment, Remedy }

// Every customer says that she has no receipt as she arrives, so that question can teach nothing.
pub table Question | clue: Clue? {
  what_happened    | :cause
  when_bought      | :age
  how_paid         | :payment
  receipt          | none
  why_hurry        | :hurry
  what_needed      | :goal
}

pub type Courtesy = apologize | thank | acknowledge_hurry

// A sale is in just one of the store's records, according to how the kettle was paid for.
pub table Record | lists: Payment {
  cards          | :card
  members        | :cash
  serials        | :gift
}

pub type Check = bench | shelf
pub type Jab = accuse | calm_down | blame_receipt
pub type Manner = kindly | flatly
pub type Assurance = be_quick | find_sale | put_right

// Something that can be promised.
pub type Pledge = remedy(Remedy) | assurance(Assurance)

pub type Move =
  | ask(Question)
  | acknowledge(Courtesy)
  | search(Record)
  | check(Check)
  | explain(Condition)
  | offer(Remedy)
  | assure(Assurance)
  | withdraw(Pledge)
  | snap(Jab)
  | ring_up
  | refuse(Manner)

pub type Turn = List<Move>
