// The side of a board, which has everything but the notes that stand.
import icons { Icon }
import ../../src/shown { ShownConflict, ShownNote }
import ./conflict_screen { headline }
import ./note_card { NoteCard, StatusBadge }

// An artist has to unfold the held notes, so that they aren't mistaken for ones to build.
pub view OnHold(
  notes: List<ShownNote>,
  conflicts: List<ShownConflict>,
  is_folded: Bool,
  buttons: view(ShownNote),
) {
  <section class="stack on-hold">
    <h2>
      "On hold " <span class="badge" class.warning={not notes.is_empty()}>"{notes.size}"</span>
    </h2>
    if conflicts.is_empty() { <p class="muted">"No conflicts are open on this scene."</p> }
    <ConflictLinks conflicts={conflicts}/>
    if not notes.is_empty() {
      <details open={not is_folded}>
        <summary>"Don't build these yet"</summary>
        <div class="stack">
          for note in notes { <NoteCard note={note}>buttons(note)</NoteCard> }
        </div>
      </details>
    }
  </section>
}

pub view Rulings(conflicts: List<ShownConflict>) {
  <section class="stack rulings">
    <h2>"Rulings"</h2>
    <ConflictLinks conflicts={conflicts}/>
  </section>
}

view ConflictLinks(conflicts: List<ShownConflict>) {
  for conflict in conflicts.reversed() {
    <a class="conflict-link" class.mine={conflict.may_settle} href="/conflicts/{conflict.id}">
      <Icon name={if conflict.progress is :open(_) { icons.hourglass } else { icons.gavel }}/>
      <div>
        <strong>{headline(conflict)}</strong>
        <small>{authors(conflict)}</small>
      </div>
      <Icon name={icons.chevron_right}/>
    </a>
  }
}

fn authors(conflict: ShownConflict) -> Text {
  (first, second) = (conflict.first.author, conflict.second.author)
  if first.id == second.id { return "Two notes by {first.name}" }
  "Notes by {first.name} and {second.name}"
}

pub view PastNotes(notes: List<ShownNote>) {
  <details class="past">
    <summary>"No longer standing ({notes.size})"</summary>
    <div class="stack">
      <p class="muted">"Artists can't see these."</p>
      for note in notes {
        <NoteCard note={note}><StatusBadge status={note.status}/></NoteCard>
      }
    </div>
  </details>
}
