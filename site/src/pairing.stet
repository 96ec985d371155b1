// How an artist pairs two notes: a button on each, and then a dialog that shows whom they'd go to.
import icons { Icon }
import widgets/dialog
import widgets/toasts
import ../../src/conflicts
import ../../src/shown { ShownNote }
import ./fork { Fork }
import ./note_card { NoteCard, words }

// `chosen` has the ids of the notes that the artist has chosen so far.
pub view PairButton(note: ShownNote, edit chosen: List<Text>) {
  live is_chosen = @chosen.has(note.id)

  <button
    class="small"
    aria-label="Pair {words(note)}"
    aria-pressed={@is_chosen}
    on.click={if @is_chosen { @chosen.retain(id => id != note.id) } else { @chosen.push(note.id) }}
  >
    <Icon name={icons.git_merge}/>
    if @is_chosen { "Chosen" } else if @chosen.is_empty() { "Pair" } else { "With this" }
  </button>
}

pub view Pairing(notes: List<ShownNote>, edit chosen: List<Text>) {
  // A chosen note may be withdrawn, overruled or moved meanwhile, and is then no longer on the
  // board.
  live still_there = @chosen.filter_map(id => notes.first_where(note => note.id == id))

  if @still_there is [first, second, ..] {
    <PairDialog first={first} second={second} on.close={@chosen.clear()}/>
  } else if not @chosen.is_empty() {
    <div class="pairing-bar dark" role="status">
      if @still_there is [first] {
        <p>"Now choose the note that conflicts with “{words(first)}”"</p>
      } else {
        <p>"The note that you chose no longer stands on this scene."</p>
      }
      <button on.click={@chosen.clear()}>"Cancel"</button>
    </div>
  }
}

view PairDialog(first: ShownNote, second: ShownNote, on.close) {
  live route = Server.conflicts.route(first.id, second.id)

  <dialog.Dialog class="pair-dialog" aria-label="Pair these notes" on.close={on.close()}>
    // allow(unchecked-edit): This adds a conflict, and its one field starts blank.
    <form
      on.submit={
        _ = await Server.conflicts.pair(first.id, second.id, form)
        toasts.show("Both notes are on hold.", kind: :success)
        on.close()
      }
    >
      <h2>"Pair these notes as a conflict?"</h2>
      if @route is some(route) {
        <Fork route={route}>
          view first() { <NoteCard note={first}/> }
          view second() { <NoteCard note={second}/> }
        </Fork>
      }
      <label>"Why can't both be built?" <input name="reason" autocomplete="off" autofocus/></label>
      <footer>
        <button type="button" on.click={on.close()}>"Cancel"</button>
        <button class="primary">"Put both on hold"</button>
      </footer>
    </form>
  </dialog.Dialog>
}
