fn member(boss: Text?, has_left: Bool = false) -> Member {
  Member { name: "Someone", job: "", boss, has_left }
}

fn film_crew() -> Crew {
  var crew: Crew = store.Table()
  crew.put("producer", member(none))
  for (id, boss) in [
    ("director", "producer"),
    ("camera", "director"),
    ("design", "director"),
    ("gaffer", "camera"),
    ("operator", "camera"),
    ("dresser", "design"),
  ] {
    crew.put(id, member(boss))
  }

  crew
}

expect decider(film_crew(), "gaffer", "operator") == "camera"
expect decider(film_crew(), "gaffer", "dresser") == "director"
expect decider(film_crew(), "design", "gaffer") == "director"

// An author can be the decider.
expect decider(film_crew(), "gaffer", "camera") == "camera"
expect decider(film_crew(), "producer", "dresser") == "producer"
expect decider(film_crew(), "gaffer", "gaffer") == "gaffer"

test "a conflict passes over people who have left, even its authors" {
  var crew = film_crew()
  crew.put("camera", member("director", has_left: true))
  expect decider(crew, each("gaffer", "camera"), each("operator", "camera")) == "director"
  expect decider(crew, "gaffer", "gaffer") == "gaffer"
}

test "someone in a circle, or under a stranger, doesn't reach the top" {
  var crew = film_crew()
  crew.put("camera", member(each("gaffer", "camera", "nobody")))
  expect reaches_top(crew, "dresser") and not reaches_top(crew, "operator")
}

// The model works from the top down. It gives each person the team at or below them, and takes the
// smallest team that has both authors.
test "the decider leads the smallest team that has both authors" (
  hires: List<(u8, Bool)>,
  first: u8,
  second: u8,
) {
  var crew: Crew = store.Table()
  crew.put("0", member(none))
  for i, (boss, has_left) in hires {
    crew.put("{i + 1}", member("{Int(boss) % (i + 1)}", has_left))
  }

  var teams = List.filled_by(hires.size + 1, i => Set.of([Int(i)]))
  for i, (boss, _) in reverse hires {
    for below in copy teams[i + 1] { _ = teams[Int(boss) % (i + 1)].add(below) }
  }

  (a, b) = (Int(first) % teams.size, Int(second) % teams.size)
  expected = List
    .filled_by(teams.size, i => i)
    .filter(i => teams[i].has(a) and teams[i].has(b) and (i == 0 or not hires[i - 1].1))
    .min_by(i => teams[i].size)
  expect decider(crew, "{a}", "{b}") == expected.map(i => "{i}")
}

// A start tests every saved row in this way, and not just those that a change has edited.
test "a saved crew with a circle, a stranger, two tops or an absent top is refused" {
  var crew = film_crew()
  expect all_reach_top(store.Table(), crew) and has_one_top(crew)
  (id, broken) = each(
    ("camera", member("gaffer")),
    ("dresser", member("nobody")),
    ("design", member(none)),
    ("producer", member(none, has_left: true)),
  )
  crew.put(id, broken)
  expect not (all_reach_top(store.Table(), crew) and has_one_top(crew))
}
