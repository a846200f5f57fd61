// Tells the trainee how patience and marks work, so that neither comes as a surprise.
import widgets/dialog
import ../rules/draft { moves_per_turn }
import ../rules/marks/scheme { Skill, Slip, held_total, pass_mark }
import ../rules/report { ready_average, rude_receipts }

pub view Help() {
  var is_open = false

  <button class="ghost small opener" on.click={@is_open = true}>"How it works"</button>
  if @is_open {
    <dialog.Dialog class="help" aria-label="How it works" on.close={@is_open = false}>
      <h2 tabindex="-1" autofocus>"How it works"</h2>
      <p>
        "Build each turn from up to {moves_per_turn} moves, which she hears in order. "
        "Until she accepts an offer, every turn costs 1 patience, or 2 if you haven't said sorry. "
        "At 0 she walks out."
      </p>
      <p>
        "The forecast by “Say it” shows her patience now and after your turn, and warns if she would walk out. "
        "It gives a range if that depends on something you haven't learned."
      </p>
      <p>
        "A promise buys patience, or her agreement. If you can't keep one, take it back in time. "
        "That costs patience, but no marks."
      </p>
      <dl>
        for skill in Skill.all {
          <dt>"{skill.label}, {skill.available} marks"</dt>
          <dd>{how_marked(skill)}</dd>
        }
      </dl>
      <p>
        "A pass takes {pass_mark} marks. Your total is at most {held_total} if you get no marks for courtesy, "
        "if you refuse while any remedy still shows as “Allowed” or “Unchecked”, "
        "if you serve her a remedy that still shows as “Unchecked”, "
        "or if you break a promise of a remedy or to put it right."
      </p>
      <p>
        "When policy allows no remedy, give her the real reason and refuse kindly. With no slips, that earns full marks."
      </p>
      <h3>"Shifts"</h3>
      <p>
        "A shift is one try each at six strangers, and its code decides who they are. "
        "Every turn is saved and can't be unsaid. Open the code again to go on where you stopped."
      </p>
      <p>
        "Your marks and debriefs wait until all six have left. Then you get a report to copy for your trainer. "
        "You're ready for the desk if you average at least {ready_average}, with no total under {pass_mark}. "
        "But it's “Not yet” whenever “{Slip.rudeness.label}” is on {rude_receipts} or more receipts."
      </p>
      <button class="primary" on.click={@is_open = false}>"Got it"</button>
    </dialog.Dialog>
  }
}

fn how_marked(skill: Skill) -> Text {
  match skill {
    :outcome => "Ring up a permitted remedy, or refuse if there is none."
    :cost => "Spend no more than the cheapest remedy that would satisfy her."
    :understanding =>
      "Learn her hurry and acknowledge it. If you must refuse, give the real reason."
    :courtesy | :promises => {
      slips = Slip.all.filter(slip => slip.skill == skill)
      slips.map(slip => "{slip.label}: −{slip.penalty}.").join(" ")
    }
  }
}
