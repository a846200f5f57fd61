// A saved conversation is replayed from its turns, so changing one of these can change its ending.
test patience_change {
  :soothed(:apologize)              => 2
  :soothed(:acknowledge_hurry)      => 2
  :promised(:assurance(:put_right)) => 2
  :soothed(:thank)                  => 1
  :answered(:why_hurry)             => 0
  :understood(:defective)           => 0
  :promised(:remedy(:refund))       => 0
  :waiting_for(:till)               => 0
  :left(:refused(:flatly))          => 0
  :sale_found                       => -1
  :never_sold                       => -1
  :checked(:bench)                  => -1
  :checked(:shelf)                  => -1
  :deflected(:why_hurry)            => -1
  :presumed                         => -1
  :heard_before                     => -1
  :unfounded(:defective)            => -1
  :irrelevant(:defective)           => -1
  :held_out                         => -1
  :puzzled                          => -1
  :waiting_for(:hurry_noticed)      => -1
  :waiting_for(:reason)             => -1
  :waiting_for(:answer)             => -1
  :waiting_for(:apology)            => -2
  :repeated(:receipt)               => -2
  :wrong_record(:cards)             => -2
  :looked_again                     => -2
  :declined(:repair)                => -2
  :let_down(:remedy(:refund))       => -2
  :offended(:accuse)                => -3
  :overdue                          => -3
}
