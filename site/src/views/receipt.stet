// The marks, printed as the only receipt in the building.
import ../rules/conversation { Conversation }
import ../rules/marks/holds { holds_on }
import ../rules/marks/scheme { Skill, Slip, full_marks, held_total, pass_mark }
import ../rules/marks/skills { marks_for }
import ../rules/marks/slips { times_made }
import ../rules/marks/total { total_marks }

pub view Receipt(talk: Conversation) {
  total = total_marks(talk)

  <section class="receipt" aria-label="Your marks">
    <h2>"Your receipt"</h2>
    <p>"{talk.turns_taken().with_noun("turn", "turns")} at the returns desk"</p>
    <ul class="skills bare">
      for skill in Skill.all { <SkillMarks talk={talk} skill={skill}/> }
    </ul>
    for hold in holds_on(talk) {
      <div class="hold danger">"Held to {held_total}: {hold.label}"</div>
    }
    <div class="item total"><span>"Total"</span> <b>"{total}/{full_marks}"</b></div>
    if total == full_marks {
      <p class="stamp success">"Full marks"</p>
    } else if total >= pass_mark {
      <p class="stamp warning">"Passed"</p>
    } else {
      <p class="stamp danger">"Not yet"</p>
    }
    <div class="barcode"></div>
    <p>"Please keep this one."</p>
  </section>
}

view SkillMarks(talk: Conversation, skill: Skill) {
  <li>
    <div class="item">
      <span>{skill.label}</span> <b>"{marks_for(talk, skill)}/{skill.available}"</b>
    </div>
    for slip in Slip.all if slip.skill == skill {
      times = times_made(talk, slip)
      if times > 0 {
        <div class="slip danger">
          if times == 1 { {slip.label} } else { "{slip.label} ×{times}" }
        </div>
      }
    }
  </li>
}
