// One scene's notes.
import icons { Icon }
import locale
import widgets/dialog
import ../../src/account
import ../../src/boards
import ../../src/notes
import ../../src/scenes { Slate }
import ../../src/shown { ShownNote }
import ./layout { Shell }
import ./note_card { NoteCard, words }
import ./scene_forms { EditSceneDialog }

view BoardScreen(id: Text) at "/scenes/{id}" in Shell {
  live me = await Server.account.me()
  live board = await Server.boards.of_scene(id)
  live standing = @board.notes.filter(note => note.status is :stands)
  live past = @board.notes.filter(note => note.status is :withdrawn)

  <title>"Scene {@board.slate.number}"</title>
  <SlateHeader id={id} slate={@board.slate} may_edit={@me.may.has(:edit_scenes)}/>
  <div class="with-aside">
    <div class="stack">
      if @me.may.has(:post_notes) { <PostForm scene_id={id}/> }
      <section class="stack standing" tabindex="-1">
        <h2>"What stands " <span class="badge success">"{@standing.size}"</span></h2>
        if @standing.is_empty() { <p class="empty">"No notes stand on this scene."</p> }
        for note in @standing { <StandingNote note={note}/> }
      </section>
    </div>
    <aside class="stack">
      if not @past.is_empty() { <PastNotes notes={@past}/> }
    </aside>
  </div>
}

view SlateHeader(id: Text, slate: Slate, may_edit: Bool) {
  var is_editing = false

  <header class="slate dark">
    <p class="slate-number"><small>"Scene"</small> {slate.number}</p>
    <hgroup>
      <h1>{slate.title}</h1>
      <p>
        if slate.shoots_on is some(day) {
          "Shooting day: {locale.date(day, :full)}"
        } else {
          "No shooting day yet"
        }
      </p>
    </hgroup>
    if may_edit {
      <button on.click={@is_editing = true}><Icon name={icons.pencil}/>"Edit scene"</button>
    }
  </header>
  if @is_editing {
    <EditSceneDialog id={id} slate={slate} on.close={@is_editing = false}/>
  }
}

view PostForm(scene_id: Text) {
  <form
    class="post"
    key={scene_id}
    on.submit={
      _ = await Server.notes.post(scene_id, form)
      form.reset()
    }
  >
    <div>
      <textarea
        name="text"
        aria-label="New note"
        placeholder="What should the artists build? Give one instruction to a note."
        required
      ></textarea>
    </div>
    <button class="primary">"Post note"</button>
  </form>
}

view StandingNote(note: ShownNote) {
  fn withdraw() {
    detail = "Artists will stop seeing “{words(note)}”, and it can't be brought back."
    if await dialog.confirm("Withdraw this note?", detail: detail, accept: "Withdraw it") {
      await Server.notes.withdraw(note.id)
    }
  }

  <NoteCard note={note}>
    if note.may_withdraw {
      <button class="ghost small" aria-label="Withdraw {words(note)}" on.click={await withdraw()}>
        "Withdraw"
      </button>
    }
  </NoteCard>
}

view PastNotes(notes: List<ShownNote>) {
  <details class="past">
    <summary>"No longer standing ({notes.size})"</summary>
    <div class="stack">
      <p class="muted">"Artists can't see these."</p>
      for note in notes {
        <NoteCard note={note}><span class="badge">"Withdrawn"</span></NoteCard>
      }
    </div>
  </details>
}
