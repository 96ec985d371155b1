import calls { Edit }
import server/access_test { Customer }
import server/request_search
import server/scenarios { TestClient, anonymous, checkpoint }
import server/two_worlds
import ./account { mailed_code, signed_in }
import ./film { Film, new_film, settle }
import ./main { play }
import ./conflicts
import ./notes
import ./scenes { Slate }
import ./people { Invitation, invitation, invited }
import ./boards
import ./reset
import ./take_downs

// The whole crew works on the same board, so this is a test of the roles. It finds each export by
// itself, and fails if someone can use one that isn't listed for them.
test "each role can use only its own routes" with scenarios {
  set_time_limit(5m)
  access_test.run(play, set_up_roles, [:shared("/*")])
}

// This sends generated requests as each role, and fails if one panics or gets as far as a rule.
test "no request breaks a rule" (seed: request_search.Seed) with scenarios {
  set_time_limit(5m)
  request_search.run(play, seed, set_up_roles)
}

// This plays a scene twice, changing only a secret, and fails if any route then sends an outsider
// something different.
test "only a producer can tell what someone's email address is" with scenarios {
  set_time_limit(5m)
  two_worlds.run(play, worlds => {
    (producer, (bo, _)) = (signed_in("producer"), invited("bo", :head))
    ann = invitation(producer, "ann")
    _ = worlds.secretly_either(
      owner: producer,
      outsiders: [bo, anonymous()],
      () => producer.post_call(Server.people.invite(ann)),
      () => producer.post_call(Server.people.invite(Invitation {
        ..ann,
        email: "amy@example.com",
      })),
    )
  })
}

// The note is in a second conflict, which is still open and is the artist's to settle. She could
// confirm an exact guess by offering it as the replacement, which this doesn't try (NOTES.md).
test "an artist can't tell what an overruled note said" with scenarios {
  set_time_limit(5m)
  two_worlds.run(play, worlds => {
    film = new_film()
    film.producer.send(Server.crew.put_at_top(film.id_of("Anna")))
    film.producer.send(Server.crew.move(film.id_of("Greta"), film.id_of("Anna")))
    secret = post_secretly(edit worlds, film)
    (dusk, noon) = (film.post(film.marton, "Dusk"), film.post(film.greta, "Noon"))
    (lost, _) = (film.pair(secret, dusk), film.pair(secret, noon))
    settle(film.marton, lost, :pick(dusk))
    try_editing(film, secret)
  })
}

// The note was ticked and then picked, so a ruling on the board and in the inbox still names it.
test "an artist can't tell what a withdrawn note said" with scenarios {
  set_time_limit(5m)
  two_worlds.run(play, worlds => {
    film = new_film()
    secret = post_secretly(edit worlds, film)
    film.anna.send(Server.notes.set_built(secret, true))
    settle(film.marton, film.pair(secret, film.post(film.marton, "Dusk")), :pick(secret))
    film.bence.send(Server.notes.withdraw(secret))
    try_editing(film, secret)
  })
}

// Bence posts a note whose words are different in each world. Returns its id.
fn post_secretly(edit worlds: two_worlds.Worlds, film: Film) -> Text {
  _ = worlds.secretly_either(
    owner: film.bence,
    outsiders: [copy film.anna, anonymous()],
    () => film.bence.post_call(Server.notes.post(film.scene_id, "Fog")),
    () => film.bence.post_call(Server.notes.post(film.scene_id, "Heavy snow")),
  )

  film.bence.send(Server.boards.of_scene(film.scene_id)).notes[0].id
}

// two_worlds can't make up an Edit.
fn try_editing(film: Film, note_id: Str) {
  _ = film.build(film.anna, film.post(film.marton, "Wet"), "puddles")
  slate = Slate { number: "14", title: "Market", shoots_on: none }
  for outsider in [film.anna, anonymous()] {
    _ = outsider.post_call(Server.scenes.change(film.scene_id, Edit.of(slate, slate)))
    _ = outsider.post_call(Server.notes.set_label(note_id, Edit.of("", "Fog")))
  }
}

const open_to_visitors = "/_calls/account/sign_in /_calls/reset/* /_calls/session /_calls/sign_out"

const only_for_artists =
  "/_calls/conflicts/pair /_calls/notes/set_built /_calls/notes/set_label /_calls/take_downs/*"

const open_to_crew = "{open_to_visitors} /_calls/account/* /_calls/boards/* /_calls/conflicts/one /_calls/conflicts/route /_calls/crew/chart /_calls/handovers/* /_calls/inbox/* /_calls/schedule/all"

// Each role is refused everything but what's listed, so a route that's added later is refused too.
fn set_up_roles(name: Str) -> Customer {
  producer = signed_in("producer")
  (head, artist) = (invited("head-{name}", :head).0, invited("artist-{name}").0)
  (leaver, leaver_id) = invited("left-{name}", :producer)
  producer.send(Server.people.set_left(leaver_id, true))
  slate = Slate { number: name.first_bytes(8), title: name, shoots_on: none }
  scene_id = head.send(Server.scenes.add(slate))
  head.send(Server.notes.withdraw(head.send(Server.notes.post(scene_id, "Rain for {name}"))))
  ids = ["Dusk", "Noon", "Fog"].map(
    word => head.send(Server.notes.post(scene_id, "{word}, {name}"))
  )
  wet = head.send(Server.notes.post(scene_id, "Wet, {name}"))
  artist.send(Server.notes.set_built(wet, true))
  _ = artist.send(Server.notes.set_label(wet, Edit.of("", name)))
  _ = artist.send(Server.conflicts.route(ids[0], ids[1]))
  _ = artist.send(Server.conflicts.pair(ids[0], ids[1], name))
  settle(head, artist.send(Server.conflicts.pair(ids[0], ids[2], name)), :pick(ids[0]), name)

  // A conflict can only be closed once both of its notes have lost others.
  losers = ["Hail", "Snow"].map(word => head.send(Server.notes.post(scene_id, "{word}, {name}")))
  emptied = artist.send(Server.conflicts.pair(losers[0], losers[1], name))
  for loser in losers {
    settle(head, artist.send(Server.conflicts.pair(ids[0], loser, name)), :pick(ids[0]), name)
  }

  settle(head, emptied, :close, name)
  settle(head, artist.send(Server.conflicts.pair(ids[1], wet, name)), :both_stand, name)

  // This leaves one take-down taken down, one open and one kept.
  unwanted =
    ["Tram", "Cart", "Bus"].map(word => head.send(Server.notes.post(scene_id, "{word}, {name}")))
  for id in unwanted {
    artist.send(Server.notes.set_built(id, true))
    head.send(Server.notes.withdraw(id))
    _ = artist.send(Server.take_downs.mark_down(id))
  }

  for id in unwanted[1..] { artist.send(Server.take_downs.reopen(id)) }
  coach = head.send(Server.notes.post(scene_id, "Coach, {name}"))
  _ = artist.send(Server.take_downs.keep(unwanted[2], coach))

  other_slate = Slate { ..slate, number: "{name.first_bytes(7)}+" }
  stray = head.send(Server.notes.post(head.send(Server.scenes.add(other_slate)), "Stray, {name}"))
  head.send(Server.notes.move(stray, scene_id))

  // The search can withdraw this invitation, or accept it with the code that's tried here.
  since = checkpoint()
  producer.send(Server.people.invite(invitation(producer, "invitee-{name}")))
  code = mailed_code("invitee-{name}", since)
  expect anonymous().send(Server.reset.set_password(code, "short")) fails e and e.kind is :invalid
  Customer {
    people: [copy head, copy artist],
    staff: [producer],
    staff_only: [
      "/_calls/people/*", "/_calls/crew/edit_card", "/_calls/crew/move", "/_calls/crew/put_at_top",
    ],
    refused: [
      (leaver, "/_calls/* except {open_to_visitors}"),
      (artist, "/_calls/* except {open_to_crew} {only_for_artists} /_calls/rulings/settle"),
      (head, only_for_artists),
    ],
  }
}
