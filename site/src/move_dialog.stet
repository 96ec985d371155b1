// How an author moves a note that they posted on the wrong scene.
import text_search
import widgets/combobox
import widgets/dialog
import widgets/toasts
import ../../src/notes
import ../../src/schedule { SceneRow }
import ../../src/shown { ShownNote }
import ./note_card { words }

// `from` is the id of the scene that the note is on.
pub view MoveDialog(note: ShownNote, from: Text, on.close) {
  var typed = ""
  live everything = Server.schedule.all()
  live options = @everything.map(it => matching(it.scenes, from, @typed))

  <dialog.Dialog class="move-dialog" aria-label="Move this note" on.close={on.close()}>
    // allow(unchecked-edit): The field starts blank, and only a note's author can move it.
    <form
      key={note.id}
      on.submit={
        await Server.notes.move(note.id, form)
        toasts.show("The note has been moved.", kind: :success)
        await on.close()
      }
    >
      <h2>"Move this note to another scene"</h2>
      <blockquote>{words(note)}</blockquote>
      <div>
        <combobox.SearchableSelect
          name="scene_id"
          aria-label="Move it to"
          placeholder="Find a scene by its number or title"
          options={@options}
          mode={:always_open}
          no_options="There's no other scene like that."
          not_an_option="Choose a scene from the list."
          on.search={@typed = value}
          required
        />
      </div>
      <footer>
        <button type="button" on.click={on.close()}>"Cancel"</button>
        <button class="primary">"Move it"</button>
      </footer>
    </form>
  </dialog.Dialog>
}

fn matching(scenes: [SceneRow], from: Str, typed: Str) -> List<combobox.Option> {
  scenes
    .filter(scene => scene.id != from)
    .map(scene => combobox.Option { value: scene.id, label: "{scene.number}: {scene.title}" })
    .filter(option => text_search.contains(option.label, typed))
}
