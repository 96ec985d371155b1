// The drawing of a conflict: its decider at the top, and a line down through the tree to each note.
import avatar { Avatar }
import ../../src/shown { Byline, Route }

pub view Fork(route: Route, first: view(), second: view()) {
  <figure class="fork">
    <Head person={route.decider} verb="Decides"/>
    <Branch line={route.first_line}>first()</Branch>
    <Branch line={route.second_line}>second()</Branch>
  </figure>
}

// The tree may have changed since the ruling, so this has nobody between the decider and the notes.
pub view SettledFork(decider: Byline, first: view(), second: view()) {
  <figure class="fork">
    <Head person={decider} verb="Decided"/>
    <Branch line={[]}>first()</Branch>
    <Branch line={[]}>second()</Branch>
  </figure>
}

view Head(person: Byline, verb: Str) {
  <div class="decider">
    <Avatar name={person.name} aria-hidden="true"/>
    <div><small>{verb}</small><strong>{person.name}</strong><span>{person.job}</span></div>
  </div>
}

view Branch(line: List<Byline>, children: view()) {
  <div class="branch">
    <ol>
      for person in line.reversed() key person.id {
        <li><strong>{person.name}</strong> <span>{person.job}</span></li>
      }
    </ol>
    children()
  </div>
}
