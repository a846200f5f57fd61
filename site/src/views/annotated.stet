// A finished transcript, with the trainer's notes in its margin.
import icons { Icon }
import ../rules/conversation { Conversation }
import ../words/annotations { best_remedy_sentence, notes_on }
import ../words/scripts { Script }
import ./dialogue { Opening, Spoken }

pub view Annotated(talk: Conversation, script: Script, can_retry: Bool, on.retry: Int) {
  <div class="transcript">
    <div class="line"><Opening script={script}/></div>
    for at, line in talk.lines key at {
      if talk.starts_turn(at) {
        <div class="divider">
          <h3 class="caption">"Turn {line.turn}"</h3>
          if can_retry {
            <button class="ghost small" on.click={on.retry(line.turn)}>
              <Icon name={icons.rotate_ccw}/>
              "Retry from turn {line.turn}"
            </button>
          }
        </div>
      }
      <div class="line">
        <Spoken talk={talk} script={script} at={at}/>
        <div class="margin">
          for note in notes_on(talk, at) key note.title {
            <p class="note {note.tone.name}"><b>{note.title}</b> <span>{note.detail}</span></p>
          }
        </div>
      </div>
    }
    <p class="moral">{best_remedy_sentence(talk.facts)}</p>
  </div>
}
