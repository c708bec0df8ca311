// The officer's notes on a collection. What's typed here is never kept on the device, and the notes
// are left out of a printout.
import calls
import editing { Draft }
import icons { Icon }
import widgets/dialog
import ../../src/notes { CulturalNote }
import ./wording { signed }

pub view CulturalNotes(id: Int) {
  live loaded = Server.notes.list(id)

  <div class="notes stack screen-only">
    <p class="alert row">
      <Icon name={icons.lock}/>
      "Only officers can see these notes. They never appear in a trail, a list or a letter."
    </p>
    if @loaded is some(all) {
      for note in all { <NoteCard id={id} note={note}/> }
    }
    <form
      data-never-store=""
      on.submit={
        await Server.notes.add(id, form)
        form.reset()
      }
    >
      <label>
        "New note" <textarea name="text" rows="3" spellcheck="false" required></textarea>
      </label>
      <div><button>"Add the note"</button></div>
    </form>
  </div>
}

view NoteCard(id: Int, note: CulturalNote) {
  live decision = calls.deciding_on(note)
  var is_editing = false

  fn delete() {
    if await dialog.confirm("Delete this note?", accept: "Delete", is_destructive: true) {
      await Server.notes.delete(id, @decision.seen)
    }
  }

  <article class="card stack">
    if @is_editing {
      <NoteEditor id={id} note={note} on.close={@is_editing = false}/>
    } else {
      <p class="prose">{note.text}</p>
      <div class="row">
        <small class="muted">"Written {signed(note.written)}"</small>
        <button
          class="ghost small end"
          aria-label="Edit note {note.number}"
          on.click={@is_editing = true}
        >
          "Edit"
        </button>
        <button
          class="ghost small"
          aria-label="Delete note {note.number}"
          on.click={await delete()}
        >
          "Delete"
        </button>
      </div>
    }
  </article>
}

view NoteEditor(id: Int, note: CulturalNote, on.close) {
  var draft = Draft.of(note.text)

  <form
    data-never-store=""
    edits={edit @draft}
    key={note.number}
    on.submit={
      await Server.notes.update(id, note.number, form)
      on.close()
    }
  >
    <textarea
      aria-label="Note"
      value={edit @draft}
      rows="3"
      spellcheck="false"
      required
      autofocus
    ></textarea>
    <div class="row">
      <button class="primary">"Save"</button>
      <button type="button" on.click={on.close()}>"Cancel"</button>
    </div>
  </form>
}
