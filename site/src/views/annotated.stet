// A finished transcript, with the trainer's notes in its margin.
import ../rules/conversation { Conversation }
import ../words/annotations { best_remedy_sentence, notes_on }
import ../words/scripts { Script }
import ./dialogue { Opening, Spoken }

pub view Annotated(talk: Conversation, story: Script) {
  <div class="transcript">
    <div class="line"><Opening script={story}/></div>
    for at, line in talk.lines key at {
      if talk.starts_turn(at) {
        <div class="divider">
          <h3 class="caption">"Turn {line.turn}"</h3>
        </div>
      }
      <div class="line">
        <Spoken talk={talk} script={story} at={at}/>
        <div class="margin">
          for note in notes_on(talk, at) key note.title {
            <p class="note {note.tone.name}"><b>{note.title}</b> <span>{note.detail}</span></p>
          }
        </div>
      </div>
    }
    <p class="moral">{best_remedy_sentence(talk.facts)}</p>
  </div>
}
