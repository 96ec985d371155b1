// One scene's notes.
import icons { Icon }
import locale
import widgets/dialog
import ../../src/account
import ../../src/boards
import ../../src/notes
import ../../src/scenes { Slate }
import ../../src/shown { ShownConflict, ShownNote }
import ./board_aside { OnHold, PastNotes, Rulings }
import ./layout { Shell }
import ./move_dialog { MoveDialog }
import ./note_card { NoteCard, words }
import ./pairing { PairButton, Pairing }
import ./ready_badge { ReadyBadge }
import ./scene_forms { EditSceneDialog }
import ./take_down_list { ClosedTakeDowns, OpenTakeDowns }
import ./tick { Tick }

view BoardScreen(id: Text) at "/scenes/{id}" in Shell {
  live me = await Server.account.me()
  live board = await Server.boards.of_scene(id)
  live standing = @board.notes.filter(note => note.status is :stands)
  live held = @board.notes.filter(note => note.status is :on_hold)
  live past = @board.notes.filter(note => note.status is :overruled | :withdrawn)
  live open = @board.conflicts.filter(conflict => conflict.progress is :open(_))
  live settled = @board.conflicts.filter(conflict => conflict.progress is :settled(_))
  live to_take_down = @board.take_downs.filter(it => it.closing is none)
  live closed = @board.take_downs.filter(it => it.closing is not none)
  live is_artist = @me.may.has(:pair_notes)
  var chosen = List<Text>()
  var withdrawing: Text? = none  // the id of the note whose author is being asked
  var moving: Text? = none       // the id of the note whose author is choosing a scene

  <title>"Scene {@board.slate.number}"</title>
  <SlateHeader
    id={id}
    slate={@board.slate}
    is_ready={@board.is_ready}
    may_edit={@me.may.has(:edit_scenes)}
  />
  <div class="with-aside">
    <div class="stack">
      if @me.may.has(:post_notes) { <PostForm scene_id={id}/> }
      if not @to_take_down.is_empty() {
        <OpenTakeDowns
          open={@to_take_down}
          standing={@standing}
          may_close={@me.may.has(:take_down)}
        />
      }
      <section class="stack standing" tabindex="-1">
        <h2>"What stands " <span class="badge success">"{@standing.size}"</span></h2>
        if @standing.is_empty() { <p class="empty">"No notes stand on this scene."</p> }
        if @is_artist and @standing.size + @held.size >= 2 {
          <p class="muted">"If two notes can't both be built, press Pair on each."</p>
        }
        for note in @standing {
          <NoteCard note={note}>
            <RulingBadge note_id={note.id} settled={@settled}/>
            <Tick note={note} scene_id={id} may={@me.may}/>
            <AuthorButtons
              note={note}
              on.move={@moving = note.id}
              on.withdraw={@withdrawing = note.id}
            />
            if @is_artist { <PairButton note={note} chosen={edit @chosen}/> }
          </NoteCard>
        }
      </section>
    </div>
    <aside class="board-aside">
      <OnHold notes={@held} conflicts={@open} is_folded={@is_artist}>
        view buttons(note) {
          <Tick note={note} scene_id={id} may={@me.may}/>
          if @is_artist { <PairButton note={note} chosen={edit @chosen}/> }
        }
      </OnHold>
      if not @settled.is_empty() { <Rulings conflicts={@settled}/> }
      if not @closed.is_empty() {
        <ClosedTakeDowns
          closed={@closed}
          standing={@standing}
          may_reopen={@me.may.has(:take_down)}
        />
      }
      if not @past.is_empty() { <PastNotes notes={@past}/> }
    </aside>
  </div>
  <Pairing notes={@standing + @held} chosen={edit @chosen}/>
  if @board.notes.first_where(note => @moving == note.id) is some(note) {
    <MoveDialog note={note} from={id} on.close={@moving = none}/>
  }
  if @board.notes.first_where(note => @withdrawing == note.id) is some(note) {
    <WithdrawQuestion
      note={note}
      on.answer={
        @withdrawing = none
        if value { await Server.notes.withdraw(note.id) }
      }
    />
  }
}

view SlateHeader(id: Text, slate: Slate, is_ready: Bool, may_edit: Bool) {
  var is_editing = false

  <header class="slate dark">
    <p class="slate-number"><small>"Scene"</small> {slate.number}</p>
    <hgroup>
      <h1>{slate.title}</h1>
      <p>
        if slate.shoots_on is some(day) {
          "Shooting day: {locale.date(day, :full)}"
        } else {
          "No shooting day yet"
        }
      </p>
    </hgroup>
    if is_ready { <ReadyBadge/> }
    if may_edit {
      <button on.click={@is_editing = true}><Icon name={icons.pencil}/>"Edit scene"</button>
    }
  </header>
  if @is_editing {
    <EditSceneDialog id={id} slate={slate} on.close={@is_editing = false}/>
  }
}

view PostForm(scene_id: Text) {
  <form
    class="post"
    key={scene_id}
    on.submit={
      _ = await Server.notes.post(scene_id, form)
      form.reset()
    }
  >
    <div>
      <textarea
        name="text"
        aria-label="New note"
        placeholder="What should the artists build? Give one instruction to a note."
        required
      ></textarea>
    </div>
    <button class="primary">"Post note"</button>
  </form>
}

// These share a row, so that they stay side by side on a phone.
view AuthorButtons(note: ShownNote, on.move, on.withdraw) {
  if note.may_move or note.may_withdraw {
    <div class="row">
      if note.may_move {
        <button class="ghost small" aria-label="Move {words(note)}" on.click={on.move()}>
          "Move"
        </button>
      }
      if note.may_withdraw {
        <button class="ghost small" aria-label="Withdraw {words(note)}" on.click={on.withdraw()}>
          "Withdraw"
        </button>
      }
    </div>
  }
}

// This isn't `dialog.confirm`, whose words would miss a tick that's made while it's open.
view WithdrawQuestion(note: ShownNote, on.answer: Bool) {
  <dialog.AlertDialog class="confirm" aria-label="Withdraw this note?" on.close={on.answer(false)}>
    <h2>"Withdraw this note?"</h2>
    <p>"Artists will stop seeing “{words(note)}”, and it can't be brought back."</p>
    if note.built_by is some(name) {
      <p class="alert warning" role="status">
        "{name} has built it, so that will have to be taken down."
      </p>
    }
    <div class="confirm-buttons">
      <button on.click={on.answer(false)}>"Cancel"</button>
      <button class="primary" on.click={on.answer(true)}>"Withdraw it"</button>
    </div>
  </dialog.AlertDialog>
}

// Links to the last ruling that picked this note, wrote it or let it stand, if there is one.
view RulingBadge(note_id: Text, settled: List<ShownConflict>) {
  live last =
    settled.filter_map(conflict => ruling_for(note_id, conflict)).max_by(found => found.at)

  if @last is some(found) {
    <a class="badge primary" href="/conflicts/{found.conflict_id}">
      <Icon name={icons.gavel}/>
      {found.label}
    </a>
  }
}

data RulingLink { conflict_id: Text, at: Moment, label: Text }

fn ruling_for(note_id: Str, conflict: ShownConflict) -> RulingLink? {
  :settled(ruling) = conflict.progress else return none
  label: Text = match ruling.outcome {
    :picked(note) if note.id == note_id => "Picked by {ruling.by.name}"
    :replaced(note) if note.id == note_id => "Replaces two notes"
    :both_stand if conflict.first.id == note_id or conflict.second.id == note_id => {
      "{ruling.by.name} ruled that both stand"
    }
    else => return none
  }

  RulingLink { conflict_id: conflict.id, at: ruling.at, label }
}
