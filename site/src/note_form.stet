// Where a dancer adds a few private words to their answer.
import calls { Edit }
import editing { Draft }
import widgets/toasts
import ../../src/notes { NoteText }
import ./early_taps

pub view NoteForm(gig_id: Str, saved: NoteText) {
  var draft = Draft.of(saved)

  fn save(change: Edit<NoteText>) {
    await early_taps.carry_out(gig_id, :note, () => await Server.notes.write(gig_id, change))
    toasts.show("Your note is saved.", kind: :success)
  }

  // Dancers may share a phone, so what's typed here isn't kept on it.
  <form
    class="note"
    data-never-store=""
    edits={edit @draft}
    key={gig_id}
    on.submit={await save(form)}
  >
    <div>
      <input
        aria-label="Note for the leader only"
        placeholder="Note for the leader only"
        value={edit @draft}
      />
    </div>
    <button data-tap="note">"Save note"</button>
  </form>
}
