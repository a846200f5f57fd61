// Saves the nine and the shifts together, and keeps what the page has to say when it can't.
import ./rehearsals
import ./shifts

// `number` tells one from another, since the same loss can happen twice.
pub data Loss { key number: Int, name: Text, turns: Size }

pub var failures = 0
var is_dismissed = false
pub var losses = List<Loss>()
var loss_count = 0

live is_saved = rehearsals.is_saved and shifts.is_saved
pub live warns_of_failure = not @is_saved and not @is_dismissed

pub fn save_all() {
  rehearsals.save()
  shifts.save()
  if @is_saved { return }

  @failures += 1
  @is_dismissed = false
}

pub fn dismiss_failure() { @is_dismissed = true }

pub fn report_loss(name: Str, turns: Size) {
  @loss_count += 1
  @losses.push(Loss { number: @loss_count, name, turns })
}

pub fn dismiss_loss(number: Int) { @losses.retain(it => it.number != number) }
