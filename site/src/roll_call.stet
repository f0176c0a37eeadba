// Who has said yes to a gig, who has said no, and who hasn't answered.
import avatar { Avatar }
import widgets/relative_time { RelativeTime }
import ../../src/notes { ShownNote }
import ../../src/replies { RollEntry }

pub view RollCall(roll: [RollEntry], notes: [ShownNote]) {
  if roll.is_empty() { <p class="empty">"Nobody answered."</p> }
  <div class="columns roll">
    <Group heading="Yes" notes={notes} entries={roll.filter(entry => entry.answer == :yes)}/>
    <Group heading="No" notes={notes} entries={roll.filter(entry => entry.answer == :no)}/>
    <Group heading="Silent" notes={notes} entries={roll.filter(entry => entry.answer is none)}/>
  </div>
}

view Group(heading: Str, entries: [RollEntry], notes: [ShownNote]) {
  if entries.is_empty() { return }
  <div role="group" aria-label={heading}>
    <h3>"{heading} ({entries.size})"</h3>
    <ul class="list">
      for entry in entries key entry.dancer.id {
        <li>
          <Avatar name={entry.dancer.name}/>
          <div>
            <b>{entry.dancer.name}</b>
            if entry.answered_at is some(at) {
              <small><RelativeTime at={at} is_past={true}/></small>
            }
            if notes.first_where(it => it.dancer_id == entry.dancer.id) is some(note) {
              <q>{note.text}</q>
            }
          </div>
        </li>
      }
    </ul>
  </div>
}
