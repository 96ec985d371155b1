// How a note looks, wherever it's drawn.
import avatar { Avatar }
import widgets/relative_time { RelativeTime }
import ../../src/shown { Byline, ShownNote }

pub fn words(note: ShownNote) -> Text { note.text else "This note no longer stands." }

// The children are the note's badges and buttons.
pub view NoteCard(note: ShownNote, children: view(), ...article) {
  <article class="note note-{note.status.name}" tabindex="-1" ...>
    <p class="words" class.gone={note.text is none}>{words(note)}</p>
    <footer>
      <Author person={note.author}/>
      <RelativeTime at={note.posted_at} is_past={true}/>
      <div class="row end">children()</div>
    </footer>
  </article>
}

pub view Author(person: Byline) {
  <span class="author">
    <Avatar name={person.name} aria-hidden="true"/>
    <strong>{person.name}</strong>
    <span>{person.job}</span>
  </span>
}
