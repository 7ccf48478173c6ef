// The private note on a breeder's own cross.
import editing { Draft }
import widgets/toasts
import ../../share/details { NoteText }
import ../../src/notes

pub view NoteCard(cross_id: Text, text: NoteText) {
  var draft = Draft.of(text)

  <form
    class="card"
    edits={edit @draft}
    key={cross_id}
    data-never-store=""
    on.submit={
      await Server.notes.save(cross_id, form)
      toasts.show("Your note is saved.", kind: :success)
    }
  >
    <hgroup>
      <h2>"Private note"</h2>
      <p>"Only you can read this."</p>
    </hgroup>
    <div>
      <textarea
        aria-label="Private note"
        rows="4"
        placeholder="The trait that you're after, or how many panicles you'll need"
        value={edit @draft}
      ></textarea>
    </div>
    <footer><button>"Save note"</button></footer>
  </form>
}
