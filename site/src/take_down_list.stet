// What has to come off the wall, since its note is out.
import icons { Icon }
import widgets/relative_time { RelativeTime }
import widgets/toasts
import ../../src/shown { ShownTakeDown }
import ../../src/take_downs

pub view OpenTakeDowns(open: List<ShownTakeDown>, may_close: Bool) {
  <section class="stack to-take-down">
    <h2>"To take down " <span class="badge danger">"{open.size}"</span></h2>
    for take_down in open {
      <TakeDownCard take_down={take_down}>
        if may_close { <CloseButtons take_down={take_down}/> }
      </TakeDownCard>
    }
  </section>
}

view CloseButtons(take_down: ShownTakeDown) {
  <div class="row">
    <button
      class="small"
      aria-label="Taken down: {work_name(take_down)}"
      on.click={tell_if_late(await Server.take_downs.mark_down(take_down.id))}
    >
      <Icon name={icons.check}/>
      "Taken down"
    </button>
  </div>
}

fn tell_if_late(was_open: Bool) {
  if not was_open {
    toasts.show("That take-down was already closed, so nothing has changed.")
  }
}

pub view ClosedTakeDowns(closed: List<ShownTakeDown>, may_reopen: Bool) {
  <details class="closed-take-downs">
    <summary>"Closed take-downs ({closed.size})"</summary>
    <div class="stack">
      for take_down in closed {
        closing = take_down.closing else continue
        <TakeDownCard take_down={take_down}>
          <div class="row">
            <p class="closing">
              "Taken down by {closing.by}, "
              <RelativeTime at={closing.at} is_past={true}/>
            </p>
            if may_reopen {
              <button
                class="ghost small end"
                aria-label="Undo: {work_name(take_down)}"
                on.click={await Server.take_downs.reopen(take_down.id)}
              >
                "Undo"
              </button>
            }
          </div>
        </TakeDownCard>
      }
    </div>
  </details>
}

fn work_name(take_down: ShownTakeDown) -> Text {
  note = take_down.note
  if note.label.is_empty() { "the work for {note.author.name}'s note" } else { note.label }
}

view TakeDownCard(take_down: ShownTakeDown, children: view()) {
  live note = take_down.note

  <article class="note take-down" tabindex="-1">
    <p class="work">
      if @note.label.is_empty() { <em>"No label"</em> } else { <strong>{@note.label}</strong> }
      if @note.built_by is some(name) { <span>"Built by {name}"</span> }
    </p>
    if @note.text is some(text) { <p class="words">{text}</p> }
    <footer>
      <span>
        "For {@note.author.name}'s note, posted "
        <RelativeTime at={@note.posted_at} is_past={true}/>
      </span>
      if take_down.overruled_in is some(conflict_id) {
        <a class="badge danger" href="/conflicts/{conflict_id}">
          <Icon name={icons.gavel}/>
          "Overruled: see the ruling"
        </a>
      } else {
        <span class="badge">"Withdrawn"</span>
      }
    </footer>
    children()
  </article>
}
