// Moving a note to another scene.
import calls { Edit }
import test_tabs { BrowserTab, css, role }
import time
import server/scenarios { becomes_true, checkpoint, kill, start, wait }
import ./boards { standing }
import ./conflicts
import ./film { Film, on_set }
import ./job_mail { last_mail }
import ./notes
import ./people { invited }
import ./scenes { Slate }
import ./shown { ShownNote }

with scenarios, test_tabs

// The first is scene 14, and the second is 14A.
fn on_two_scenes(scene: fn(Film, Film)) {
  on_set(market => scene(market, market.on_new_scene("14A", "Tram stop")))
}

fn choose(tab: BrowserTab, scene: Str) {
  for target in [role(:option, scene), "Move it"] { tab.click(target) }
}

fn moves(tab: BrowserTab) -> List<Text> { tab.texts(css(".moved")) }

// ## What a move does

test "a moved note is the same note, on the other board alone" {
  on_set(film => {
    roof = film.on_new_scene("15", "Roof")
    id = film.post(film.bence, " Fog\n")
    posted = film.note(id)
    wait(5m)
    roof.move_here(film.bence, id)
    expect roof.note(id) == ShownNote { ..posted, moved_from: "14" }
    expect film.producer.send(Server.boards.of_scene(film.scene_id)).notes.is_empty()

    // Moving it to where it is doesn't count as its last move.
    roof.move_here(film.bence, id)
    expect roof.note(id).moved_from == "14"
  })
}

test "a note leaves one open board for another, and says where it came from" {
  on_two_scenes((market, stop) => {
    since = checkpoint()
    id = market.post(market.marton, "Red tram")
    posted_at = market.note(id).posted_at
    wait(5m)
    [old_board, new_board] =
      [market, stop].map(it => it.anna.open_tab(it.board_address())) else panic("two were opened")
    marton = market.marton.open_tab(market.board_address())
    marton.click("Move Red tram")
    choose(marton, "14A: Tram stop")
    expect marton.is_visible("The note has been moved.") and marton.count(css("dialog[open]")) == 0

    expect becomes_true(15s, () => standing(old_board).is_empty() and moves(new_board).size == 1)
    expect standing(new_board) == ["Red tram"] and moves(new_board) == ["Moved from scene 14"]
    expect new_board.texts(css(".author strong")) == ["Marton"]
    expect new_board.texts(css(".note time")) == ["5 minutes ago"]

    for is_restarted in [false, true] {
      if is_restarted {
        kill()
        start([])
      }

      expect (market.counts(), stop.counts()) == ((0, 0, 0, 0), (1, 0, 0, 0))
      expect (stop.note(id).posted_at, stop.note(id).moved_from) == (posted_at, some("14"))
      ilona = market.ilona.open_tab(market.board_address())
      expect ilona.is_visible("No notes stand on this scene.") and ilona.count(css(".past")) == 0
      expect not ilona.received_text().contains("Red tram")
      wait(20s)
    }

    expect since.outgoing_calls("MAIL").is_empty()
    slate = Slate { number: "14", title: "Market", shoots_on: none }
    renumbering = Edit.of(slate, Slate { ..slate, number: "15" })
    _ = market.ilona.send(Server.scenes.change(market.scene_id, renumbering))
    expect becomes_true(30s, () => moves(new_board) == ["Moved from scene 15"])
  })
}

test "it takes its place by the time that it was posted" {
  on_two_scenes((market, stop) => {
    _ = stop.post(stop.greta, "Fog")
    id = market.post(market.marton, "Red tram")
    _ = stop.post(stop.greta, "Shop signs")
    stop.move_here(stop.marton, id)
    expect standing(stop.anna.open_tab(stop.board_address())) == ["Shop signs", "Red tram", "Fog"]
  })
}

test "counts and Ready follow it there and back, in a list that's open" {
  on_two_scenes((market, stop) => {
    _ = market.build(market.anna, market.post(market.greta, "Fog"))
    _ = stop.build(stop.anna, stop.post(stop.greta, "Shop signs"))
    id = market.post(market.marton, "Red tram")
    list = market.anna.open_tab("/")
    links = css(".scene-link")
    expect list.texts(links) == ["14 Market", "14A Tram stop Ready"]

    stop.move_here(stop.marton, id)
    expect (market.counts(), stop.counts()) == ((0, 1, 0, 0), (1, 1, 0, 0))
    expect market.is_ready() and not stop.is_ready()
    expect becomes_true(15s, () => list.texts(links) == ["14 Market Ready", "14A Tram stop"])

    market.move_here(market.marton, id)
    expect stop.is_ready() and not market.is_ready()
    expect becomes_true(15s, () => list.texts(links) == ["14 Market", "14A Tram stop Ready"])
    expect moves(market.greta.open_tab(market.board_address())) == ["Moved from scene 14A"]
  })
}

test "its conflicts, its take-down and the mail about that belong to its new scene" {
  on_two_scenes((market, stop) => {
    (fog, street) = (market.post(market.greta, "Fog"), stop.post(stop.greta, "Empty street"))
    id = market.post(market.marton, "Red tram")
    stop.move_here(stop.marton, id)
    expect market.pair(id, fog) fails e and e.message == "Those notes are on different scenes."

    conflict = stop.pair(stop.build(stop.anna, id), street)
    expect stop.deciders() == ["Ilona"] and stop.counts() == (0, 0, 2, 0)
    since = checkpoint()
    stop.settle(stop.ilona, conflict, :pick(street))
    expect (market.counts(), stop.counts()) == ((1, 0, 0, 0), (1, 0, 0, 1))
    expect last_mail("Anna", since).lines()[0] == "https://app.example{stop.board_address()}"
  })
}

test "a tick that arrives after its note has moved isn't counted on the other scene" {
  on_set(film => {
    (fog, roof) = (film.post(film.bence, "Fog"), film.on_new_scene("15", "Roof"))
    tab = film.anna.open_tab(film.board_address())
    tab.set_network(:late_request(2s))
    tab.click("Built: Fog")
    roof.move_here(film.bence, fog)
    refusal = "That note has been moved to another scene."
    expect becomes_true(15s, () => tab.has_text(css("body"), refusal))
    expect roof.counts() == (1, 0, 0, 0) and not roof.is_ready()

    film.anna.open_tab(roof.board_address()).click("Built: Fog")
    expect roof.is_ready()
  })
}

// ## Who may move which notes

test "only its author moves it, to a scene that exists, and not once it's withdrawn" {
  on_two_scenes((market, stop) => {
    id = market.post(market.marton, "Red tram")
    posted = market.note(id)
    for other in [market.greta, market.ilona, market.producer, market.anna] {
      tab = other.open_tab(market.board_address())
      expect standing(tab) == ["Red tram"] and not tab.is_visible("Move Red tram")
      expect stop.move_here(other, id) fails e and e.message == "Only its author can move a note."
    }

    expect market.marton.send(Server.notes.move(id, "nowhere")) fails e
      and e.message == "There's no such scene."
    market.move_here(market.marton, id)
    expect market.note(id) == posted and posted.moved_from is none

    market.marton.send(Server.notes.withdraw(id))
    expect stop.move_here(market.marton, id) fails e and e.message == "That note no longer stands."
    expect stop.notes_seen(stop.ilona, :withdrawn).is_empty()
  })
}

test "an author who has become an artist is refused, and so can't check a guess by moving it" {
  on_set(film => {
    (dusk, noon) = (film.post(film.marton, "Dusk"), film.post(film.greta, "Noon"))
    film.settle(film.ilona, film.pair(dusk, noon), :pick(noon))
    guess = film.on_new_scene("15", "Roof").post(film.bence, each("Dusk", "Dawn"))
    film.producer.send(Server.people.set_role(film.id_of("Bence"), :artist))
    expect film.move_here(film.bence, guess) fails e and e.message == "Artists can't move notes."
  })
}

test "nobody moves or withdraws a note whose author has left" {
  on_two_scenes((market, stop) => {
    fog = market.post(market.bence, "Fog")
    market.producer.send(Server.people.set_left(market.id_of("Bence"), true))
    for call in [Server.notes.withdraw(fog), Server.notes.move(fog, stop.scene_id)] {
      expect market.bence.send(call) fails e and e.kind is :signed_out
      for other in [market.marton, market.producer] {
        expect other.send(call) fails e and e.kind is :forbidden
      }
    }

    expect market.notes_seen(market.anna, :stands) == ["Fog"]
  })
}

test "a note isn't moved while it's on hold, or once it's overruled, but can be once it's picked" {
  on_set(film => {
    roof = film.on_new_scene("15", "Roof")
    (dusk, noon) = (film.post(film.marton, "Dusk"), film.post(film.greta, "Noon"))
    conflict = film.pair(dusk, noon)
    expect roof.move_here(film.marton, dusk) fails e
      and e.message == "That note is on hold, so it can't be moved until its conflicts are settled."

    film.settle(film.ilona, conflict, :pick(dusk))
    expect roof.move_here(film.greta, noon) fails e and e.message == "That note no longer stands."
    roof.move_here(film.marton, dusk)
    expect (film.counts(), roof.counts()) == ((0, 0, 0, 0), (1, 0, 0, 0))
    expect film.anna.send(Server.conflicts.one(conflict)).scene_id == film.scene_id
  })
}

test "withdrawing and moving are refused alike, for the author, then the role and then the hold" {
  on_set(market => {
    quay = market.on_new_scene("15", "Quay")
    fog = market.build(market.anna, market.post(market.bence, "Fog"))
    _ = market.pair(fog, market.post(market.greta, "Noon"))
    (withdrawing, moving) = (Server.notes.withdraw(fog), Server.notes.move(fog, quay.scene_id))
    expect market.greta.send(withdrawing) fails e
      and e.message == "Only its author can withdraw a note."
    expect market.greta.send(moving) fails e and e.message == "Only its author can move a note."
    expect market.bence.send(withdrawing) fails e
      and e.message
        == "That note is on hold, so it can't be withdrawn until its conflicts are settled."
    expect market.bence.send(moving) fails e
      and e.message == "That note is on hold, so it can't be moved until its conflicts are settled."

    market.producer.send(Server.people.set_role(market.id_of("Bence"), :artist))
    expect market.bence.send(withdrawing) fails e and e.message == "Artists can't withdraw notes."
    expect market.bence.send(moving) fails e and e.message == "Artists can't move notes."
  })
}

test "a note that's ticked while its author chooses stays, until it's unticked" {
  on_two_scenes((market, stop) => {
    id = market.post(market.marton, "Red tram")
    tab = market.marton.open_tab(market.board_address())
    tab.click("Move Red tram")
    _ = market.build(market.anna, id, "tram rig")
    wait(15s)
    choose(tab, "14A: Tram stop")
    expect tab.is_visible(
      "That note is ticked as built, so it can't be moved until an artist unticks it."
    )
    expect (market.note(id).built_by, market.note(id).label) == (some("Anna"), "tram rig")

    invited("Dora").0.send(Server.notes.set_built(id, false))
    tab.click("Move it")
    expect (stop.note(id).built_by, stop.note(id).label) == (none, "")
    expect market.take_downs(market.anna).is_empty() and stop.take_downs(stop.anna).is_empty()
  })
}

// ## Rulings

test "a ruling stays on its scene, and its note only has the ruling's badge there" {
  on_set(market => {
    quay = market.on_new_scene("15", "Quay")
    tram = market.post(market.marton, "Red tram")
    id = market.pair(tram, market.post(market.greta, "Empty street"))
    market.settle(market.ilona, id, :pick(tram))
    (badges, rulings) = (css(".note .badge"), css(".rulings strong"))

    quay.move_here(market.marton, tram)
    tab = market.anna.open_tab(quay.board_address())
    expect moves(tab) == ["Moved from scene 14"] and tab.count(badges) + tab.count(rulings) == 0
    tab.visit(market.board_address())
    expect standing(tab).is_empty() and tab.texts(rulings) == ["Ilona picked Marton's note"]

    market.move_here(market.marton, tram)
    tab.reload()
    expect moves(tab) == ["Moved from scene 15"] and tab.texts(badges) == ["Picked by Ilona"]
  })
}

test "a ruling says which scene its note is on now, until the note comes back" {
  on_two_scenes((market, stop) => {
    quay = market.on_new_scene("15", "Quay")
    tram = market.post(market.marton, "Red tram")
    id = market.pair(tram, market.post(market.greta, "Empty street"))
    market.settle(market.ilona, id, :pick(tram))
    for scene in [stop, quay] { scene.move_here(market.marton, tram) }

    (ruling, list) =
      (market.anna.open_tab("/conflicts/{id}"), market.anna.open_tab("/conflicts?show=settled"))
    expect moves(ruling) == ["Now on scene 15"] and moves(list) == ["Now on scene 15"]
    ruling.click("Now on scene 15")
    expect ruling.address() == quay.board_address() and moves(ruling) == ["Moved from scene 14A"]
    ruling.back()

    slate = Slate { number: "15", title: "Quay", shoots_on: none }
    renumbering = Edit.of(slate, Slate { ..slate, number: "16" })
    _ = market.ilona.send(Server.scenes.change(quay.scene_id, renumbering))
    expect becomes_true(30s, () => [ruling, list].all(tab => moves(tab) == ["Now on scene 16"]))

    market.move_here(market.marton, tram)
    expect becomes_true(30s, () => moves(ruling) == ["Moved from scene 16"])
    expect becomes_true(30s, () => moves(list).is_empty())
  })
}

test "a ruling says where its replacement went, even once that's withdrawn" {
  on_set(market => {
    quay = market.on_new_scene("15", "Quay")
    id = market.pair(market.post(market.marton, "Dusk"), market.post(market.greta, "Noon"))
    market.settle(market.ilona, id, :replace("Golden hour"))
    golden = market.anna.send(Server.boards.of_scene(market.scene_id)).notes[0].id
    quay.move_here(market.ilona, golden)
    replacement = css(".ruling :is(.words, .moved, .badge)")
    expect market.anna.open_tab("/conflicts/{id}").texts(replacement)
      == ["Golden hour", "Now on scene 15", "Stands"]

    // Her first browser was sent the words while they stood.
    market.ilona.send(Server.notes.withdraw(golden))
    tab = market.anna.open_tab("/conflicts/{id}", browser: "phone")
    expect tab.texts(replacement) == ["This note no longer stands.", "Now on scene 15", "Withdrawn"]
    expect not tab.received_text().contains("Golden hour")
  })
}

const stops: [Str] = ["14", "14A", "15"]

type Answer = first | second | both_stand | replace
type Afterward = stands | built | held | overruled | withdrawn
type Stop = Int where 0 <= it < stops.size
type Journey = List<Stop> where it.size <= 3

// Ilona writes and decides everything here, so she can move whatever her ruling leaves standing.
test "a ruling places each note on the scene that has it, whatever has become of it" (
  answer: Answer,
  journeys: (Journey, Journey),
  afterward: Afterward,
) {
  set_time_limit(5m)
  on_two_scenes((market, stop) => {
    scenes = [market, stop, market.on_new_scene("15", "Quay")]
    var ids = ["Dusk", "Noon"].map(text => market.post(market.ilona, text))
    id = market.pair(ids[0], ids[1])
    market.settle(market.ilona, id, match answer {
      :first => :pick(ids[0])
      :second => :pick(ids[1])
      :both_stand => :both_stand
      :replace => :replace("Haze")
    })

    left = market.anna.send(Server.boards.of_scene(market.scene_id)).notes
    if answer is :replace { ids.push(left[0].id) }
    var paths = Map.of(ids, note_id => (copy note_id, List.filled(1, Int(0))))
    for i, note in left {
      edit path = paths.get_or_insert(note.id, [])
      for next in if i == 0 { journeys.0 } else { journeys.1 } {
        scenes[next].move_here(market.ilona, note.id)
        if path[path.size - 1] != next { path.push(next) }
      }

      befall(scenes[path[path.size - 1]], note.id, afterward)
    }

    (ruling, list) =
      (market.anna.open_tab("/conflicts/{id}"), market.anna.open_tab("/conflicts?show=settled"))
    cards = [".branch:nth-child(2)", ".branch:nth-child(3)", ".ruling"]
    for i, path in paths.values() {
      (line, links): (List<Text>, List<Text>) = match path {
        [.., from, 0] => (["Moved from scene {stops[from]}"], [])
        [.., _, now] => (["Now on scene {stops[now]}"], [scenes[now].board_address()])
        else => ([], [])
      }

      expect ruling.texts(css("{cards[i]} .moved")) == line
      expect ruling.count(css("{cards[i]} a")) == links.size
      for link in links { expect ruling.attribute(css("{cards[i]} a"), "href") == link }
      listed = list.texts(css("[href='/conflicts/{id}'] .note:nth-child({i + 1}) .moved"))
      expect listed == if i < 2 and not links.is_empty() { line } else { [] }
    }
  })
}

fn befall(film: Film, id: Str, afterward: Afterward) {
  match afterward {
    :stands => {}
    :built => { _ = film.build(film.anna, id) }
    :withdrawn => film.ilona.send(Server.notes.withdraw(id))
    :held | :overruled => {
      rival = film.post(film.greta, "Not {id}")
      conflict = film.pair(id, rival)
      if afterward is :overruled { film.settle(film.ilona, conflict, :pick(rival)) }
    }
  }
}

// ## The dialog

test "every other scene is offered, past days included, and is found by its number or title" {
  on_two_scenes((market, _) => {
    bridge = market.on_new_scene("9", "Chain Bridge", shoots_on: time.Date.parse("2027-02-01"))
    _ = market.post(market.marton, "Red tram")
    tab = market.marton.open_tab(market.board_address())
    tab.click("Move Red tram")
    expect tab.texts(role(:option)) == ["9: Chain Bridge", "14A: Tram stop"]
    tab.type("Move it to", "14")
    expect tab.texts(role(:option)) == ["14A: Tram stop"]
    tab.type("Move it to", "market")
    expect tab.is_visible("There's no other scene like that.")
    tab.type("Move it to", "bridge")
    for target in [role(:option), "Move it"] { tab.click(target) }
    expect bridge.notes_seen(bridge.anna, :stands) == ["Red tram"]
  })
}

test "a scene can be chosen however its title is spaced" {
  on_set(market => {
    other = market.on_new_scene(" 14A", each(" Tram  stop ", "Tram\nstop"))
    _ = market.post(market.marton, "Red tram")
    tab = market.marton.open_tab(market.board_address())
    for target in ["Move Red tram", role(:option), "Move it"] { tab.click(target) }
    expect other.notes_seen(other.anna, :stands) == ["Red tram"]
  })
}

test "a note is moved once whatever the network does, and the dialog doesn't return with it" {
  on_two_scenes((market, stop) => {
    id = market.post(market.marton, "Red tram")
    tab = market.marton.open_tab(market.board_address())
    tab.click("Move Red tram")
    tab.set_network(
      each(:ok, :lost_request(1), :lost_reply(1), :repeat(5s)),
      only: "/_calls/notes/move",
    )
    choose(tab, "14A: Tram stop")
    wait(45s)
    expect standing(tab).is_empty() and stop.note(id).moved_from == "14"

    market.move_here(market.marton, id)
    expect becomes_true(15s, () => standing(tab) == ["Red tram"])
    expect not tab.is_visible("Move it")
  })
}
