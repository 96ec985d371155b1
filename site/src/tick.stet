// Whether a note is built, and what the artists call their work.
import editing { Draft }
import widgets/dialog
import ../../src/access { Action }
import ../../src/notes
import ../../src/shown { ShownNote }
import ./note_card { BuiltBadge, LabelBadge, words }

pub view Tick(note: ShownNote, scene_id: Text, may: List<Action>) {
  var is_labelling = false

  if may.has(:build) and note.status is :stands {
    <BuiltBox note={note} scene_id={scene_id} on.tick={@is_labelling = value}/>
    <LabelBadge label={note.label}/>
  } else {
    <BuiltBadge note={note}/>
  }
  if may.has(:label) and note.built_by is not none {
    <button
      class="ghost small"
      aria-label="Label {words(note)}"
      aria-expanded={@is_labelling}
      on.click={@is_labelling = not @is_labelling}
    >
      "Label"
    </button>
    if @is_labelling {
      <LabelForm note={note} on.close={@is_labelling = false}/>
    }
  }
}

view BuiltBox(note: ShownNote, scene_id: Text, on.tick: Bool) {
  // The box shows what's being saved until the server replies. If that refuses, the box goes back.
  live is_built =
    Server.notes.set_built.pending_for(note.id)?.is_built else (note.built_by is not none)

  fn press(is_ticking: Bool) {
    // The note may be labelled again while the question is open.
    seen_label = copy note.label
    if not is_ticking and not seen_label.is_empty() and note.built_by is some(name) {
      is_agreed = await dialog.confirm(
        "Untick this note?",
        detail: "{name} built it, and it's labelled “{seen_label}”. Unticking removes the label.",
        accept: "Untick it",
        is_destructive: true,
      )
      if not is_agreed { return }
    }

    Server.notes.set_built(note.id, is_ticking, seen_on: scene_id, seen_label: seen_label)
    await on.tick(is_ticking)
  }

  <label class="built">
    <input
      type="checkbox"
      aria-label="Built: {words(note)}"
      checked={@is_built}
      on.change={await press(checked)}
    />
    if note.built_by is some(name) { "Built by {name}" } else { "Built" }
  </label>
}

view LabelForm(note: ShownNote, on.close) {
  var draft = Draft.of(note.label)

  <form
    class="label-form"
    edits={edit @draft}
    key={note.id}
    on.submit={
      await Server.notes.set_label(note.id, form)
      on.close()
    }
  >
    <label>
      "Name what was built, in case it has to come down"
      <input
        aria-label="Label for {words(note)}"
        value={edit @draft}
        placeholder="Such as sky dome v3"
        autocomplete="off"
      />
    </label>
    <div class="row">
      <button class="small">"Save label"</button>
      <button type="button" class="ghost small" on.click={on.close()}>"Not now"</button>
    </div>
  </form>
}
