// What has to come off the wall, since its note is out.
import icons { Icon }
import widgets/dialog
import widgets/relative_time { RelativeTime }
import widgets/toasts
import ../../src/shown { ShownNote, ShownTakeDown }
import ../../src/take_downs
import ./note_card { words }

pub view OpenTakeDowns(open: List<ShownTakeDown>, standing: List<ShownNote>, may_close: Bool) {
  <section class="stack to-take-down">
    <h2>"To take down " <span class="badge danger">"{open.size}"</span></h2>
    for take_down in open {
      <TakeDownCard take_down={take_down}>
        if may_close {
          <CloseButtons take_down={take_down} standing={standing}/>
        }
      </TakeDownCard>
    }
  </section>
}

view CloseButtons(take_down: ShownTakeDown, standing: List<ShownNote>) {
  var is_keeping = false

  <div class="row">
    <button
      class="small"
      aria-label="Taken down: {work_name(take_down)}"
      on.click={tell_if_late(await Server.take_downs.mark_down(take_down.id))}
    >
      <Icon name={icons.check}/>
      "Taken down"
    </button>
    <button
      class="small"
      aria-label="Kept for another note: {work_name(take_down)}"
      on.click={@is_keeping = true}
    >
      "Kept for another note"
    </button>
  </div>
  if @is_keeping {
    <KeepDialog take_down={take_down} standing={standing} on.close={@is_keeping = false}/>
  }
}

view KeepDialog(take_down: ShownTakeDown, standing: List<ShownNote>, on.close) {
  live unticked = standing.filter(note => note.built_by is none)

  <dialog.Dialog class="keep-dialog" aria-label="Keep it for another note" on.close={on.close()}>
    <form on.submit={tell_if_late(await Server.take_downs.keep(take_down.id, form))}>
      <h2>"Which note is it kept for?"</h2>
      <Work note={take_down.note}/>
      if @unticked.is_empty() {
        <p>"No unticked note stands on this scene."</p>
      } else {
        <p>"That note will be ticked as built, in your name."</p>
      }
      <fieldset class="answers" aria-label="Unticked notes">
        for note in @unticked {
          <label><input type="radio" name="note_id" value={note.id} required/> {words(note)}</label>
        }
      </fieldset>
      <footer>
        <button type="button" on.click={on.close()}>"Cancel"</button>
        <button class="primary" disabled={@unticked.is_empty()}>"Keep it"</button>
      </footer>
    </form>
  </dialog.Dialog>
}

fn tell_if_late(was_open: Bool) {
  if not was_open {
    toasts.show("That take-down was already closed, so nothing has changed.")
  }
}

pub view ClosedTakeDowns(closed: List<ShownTakeDown>, standing: List<ShownNote>, may_reopen: Bool) {
  <details class="closed-take-downs">
    <summary>"Closed take-downs ({closed.size})"</summary>
    <div class="stack">
      for take_down in closed {
        closing = take_down.closing else continue
        <TakeDownCard take_down={take_down}>
          <div class="row">
            <p class="closing">
              if closing.kept_for is none { "Taken down" } else { "Kept for another note" }
              " by {closing.by}, "
              <RelativeTime at={closing.at} is_past={true}/>
            </p>
            if may_reopen and closing.kept_for is none {
              <button
                class="ghost small end"
                aria-label="Undo: {work_name(take_down)}"
                on.click={await Server.take_downs.reopen(take_down.id)}
              >
                "Undo"
              </button>
            }
          </div>
          if may_reopen and standing.first_where(it => closing.kept_for == it.id) is some(note) {
            <small class="muted">"To undo this, untick “{words(note)}”."</small>
          }
        </TakeDownCard>
      }
    </div>
  </details>
}

fn work_name(take_down: ShownTakeDown) -> Text {
  note = take_down.note
  if note.label.is_empty() { "the work for {note.author.name}'s note" } else { note.label }
}

view Work(note: ShownNote) {
  <p class="work">
    if note.label.is_empty() { <em>"No label"</em> } else { <strong>{note.label}</strong> }
    if note.built_by is some(name) { <span>"Built by {name}"</span> }
  </p>
}

view TakeDownCard(take_down: ShownTakeDown, children: view()) {
  live note = take_down.note

  <article class="note take-down" tabindex="-1">
    <Work note={@note}/>
    if @note.text is some(text) { <p class="words">{text}</p> }
    <footer>
      <span>
        "For {@note.author.name}'s note, posted "
        <RelativeTime at={@note.posted_at} is_past={true}/>
      </span>
      if take_down.overruled_in is some(conflict_id) {
        <a class="badge danger" href="/conflicts/{conflict_id}">
          <Icon name={icons.gavel}/>
          "Overruled: see the ruling"
        </a>
      } else {
        <span class="badge">"Withdrawn"</span>
      }
    </footer>
    children()
  </article>
}
