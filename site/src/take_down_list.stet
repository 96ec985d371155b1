// What has to come off the wall, since its note is out.
import icons { Icon }
import widgets/relative_time { RelativeTime }
import ../../src/shown { ShownTakeDown }

pub view OpenTakeDowns(take_downs: List<ShownTakeDown>) {
  <section class="stack to-take-down">
    <h2>"To take down " <span class="badge danger">"{take_downs.size}"</span></h2>
    for take_down in take_downs { <TakeDownCard take_down={take_down}/> }
  </section>
}

view TakeDownCard(take_down: ShownTakeDown) {
  live note = take_down.note

  <article class="note take-down" tabindex="-1">
    <p class="work">
      if @note.label.is_empty() { <em>"No label"</em> } else { <strong>{@note.label}</strong> }
      if @note.built_by is some(name) { <span>"Built by {name}"</span> }
    </p>
    if @note.text is some(text) { <p class="words">{text}</p> }
    <footer>
      <span>
        "For {@note.author.name}'s note, posted "
        <RelativeTime at={@note.posted_at} is_past={true}/>
      </span>
      if take_down.overruled_in is some(conflict_id) {
        <a class="badge danger" href="/conflicts/{conflict_id}">
          <Icon name={icons.gavel}/>
          "Overruled: see the ruling"
        </a>
      } else {
        <span class="badge">"Withdrawn"</span>
      }
    </footer>
  </article>
}
