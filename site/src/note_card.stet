// How a note looks, wherever it's drawn.
import avatar { Avatar }
import icons { Icon }
import widgets/relative_time { RelativeTime }
import ../../src/shown { Byline, ShownNote }
import ../../src/state { Status }

pub fn words(note: ShownNote) -> Text { note.text else "This note no longer stands." }

// The children are the note's badges and buttons.
pub view NoteCard(note: ShownNote, heading: Str = "", children: view(), ...article) {
  <article class="note note-{note.status.name}" tabindex="-1" ...>
    if not heading.is_empty() { <h3>{heading}</h3> }
    <p class="words" class.gone={note.text is none}>{words(note)}</p>
    <footer>
      <Author person={note.author}/>
      <RelativeTime at={note.posted_at} is_past={true}/>
      if note.now_on is some(scene) {
        <a class="moved" href="/scenes/{scene.id}">"Now on scene {scene.number}"</a>
      } else if note.moved_from is some(number) {
        <span class="moved">"Moved from scene {number}"</span>
      }
      <div class="row end">children()</div>
    </footer>
  </article>
}

view Author(person: Byline) {
  <span class="author">
    <Avatar name={person.name} aria-hidden="true"/>
    <strong>{person.name}</strong>
    <span>{person.job}</span>
  </span>
}

pub view StatusBadge(status: Status) {
  match status {
    :stands => <span class="badge success">"Stands"</span>
    :on_hold => <span class="badge warning">"On hold"</span>
    :overruled => <span class="badge danger">"Overruled"</span>
    :withdrawn => <span class="badge">"Withdrawn"</span>
  }
}

pub view BuiltBadge(note: ShownNote) {
  if note.built_by is some(name) {
    <span class="badge"><Icon name={icons.check}/>"Built by {name}"</span>
    <LabelBadge label={note.label}/>
  }
}

pub view LabelBadge(label: Str) {
  if not label.is_empty() {
    <span class="badge tick-label"><Icon name={icons.tag}/>{label}</span>
  }
}
