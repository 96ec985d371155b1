import server/scenarios { anonymous, kill, start, wait }
import ./film { on_set }
import ./boards
import ./conflicts
import ./people { invited }
import ./shown { ShownNote }

with scenarios

test "heads, assistants and producers post notes, and artists can't" {
  on_set(film => {
    _ = (
      film.post(film.marton, "Dusk"),
      film.post(film.bence, "Fog"),
      film.post(film.producer, "Rain"),
    )
    expect film.post(film.anna, "Snow") fails e and e.message == "Artists can't post notes."
    expect film.post(anonymous(), "Snow") fails e and e.kind is :signed_out
    expect film.marton.send(Server.notes.post("no-scene", "Snow")) fails e and e.kind is :not_found
    expect film.notes_seen(film.anna, :stands) == ["Rain", "Fog", "Dusk"]
  })
}

test "only its author withdraws a note, and artists then stop seeing it" {
  on_set(film => {
    withdrawing = Server.notes.withdraw(film.post(film.bence, "Fog"))
    for other in [copy film.marton, copy film.producer, copy film.anna] {
      expect other.send(withdrawing) fails e and e.message == "Only its author can withdraw a note."
    }

    film.bence.send(withdrawing)
    expect film.anna.send(Server.boards.of_scene(film.scene_id)).notes.is_empty()
    expect film.notes_seen(film.greta, :withdrawn) == ["Fog"]
    expect film.bence.send(withdrawing) fails e and e.message == "That note no longer stands."
  })
}

test "a note is posted once, even if it's sent again after the server is killed" {
  on_set(film => {
    same_call = film.marton.with_header("idempotency-key", "k1")
    _ = film.post(same_call, "Dusk")
    kill()
    start([])
    _ = film.post(same_call, "Dusk")
    expect film.notes_seen(film.anna, :stands) == ["Dusk"]
  })
}

test "a note is shown as it was typed, whatever its comparison ignores" {
  on_set(film => {
    text = " Du\u{ad}sk \n sky!."
    _ = film.post(film.marton, text)
    expect film.notes_seen(film.anna, :stands) == [text]
  })
}

// ## Labels

test "a label has up to 100 characters, and a blank one is none" {
  on_set(film => {
    id = film.build(film.anna, film.post(film.marton, "Dusk"), "é".repeat(100))
    call = film.anna.new_call(Server.notes.set_label(id, Edit.of(film.note(id).label, "MARK")))
    too_long = film.anna.post(call.path, call.body.replace("MARK", "x".repeat(101)))
    expect too_long.status() == 400 and too_long.contains("Keep the label to 100 characters.")
    expect film.note(id).label == "é".repeat(100)

    film.label(film.anna, id, each("", " \u{a0}"))
    expect (film.note(id).built_by, film.note(id).label) == (some("Anna"), "")
  })
}

test "a label is refused from a head, on an unticked note, and on a note that's out" {
  on_set(film => {
    (dusk, fog) = (film.post(film.marton, "Dusk"), film.post(film.marton, "Fog"))
    _ = film.build(film.anna, dusk, "sky dome")
    expect film.label(film.marton, dusk, "mine") fails e and e.kind is :forbidden
    expect film.label(film.anna, fog, "mist") fails e
      and e.message == "That note isn't ticked as built."

    film.marton.send(Server.notes.withdraw(dusk))
    expect film.label(film.anna, dusk, each("", "other")) fails e
      and e.message == "That note no longer stands."
    expect (film.note(dusk).label, film.note(fog).label) == ("sky dome", "")
  })
}

test "another artist changes a held note's label, and it keeps its builder" {
  on_set(film => {
    dusk = film.build(film.anna, film.post(film.marton, "Dusk"), "sky dome")
    _ = film.pair(dusk, film.post(film.greta, "Noon"))
    film.label(invited("Dora").0, dusk, "sky dome v3")
    expect film.anna.send(Server.notes.set_label(dusk, Edit.of("sky dome", "dome"))) fails _
    expect (film.note(dusk).built_by, film.note(dusk).label) == (some("Anna"), "sky dome v3")
  })
}

test "unticking removes a label, and ticking again doesn't bring it back" {
  on_set(film => {
    dusk = film.build(film.anna, film.post(film.marton, "Dusk"), "sky dome")
    for is_built in [false, true] {
      film.anna.send(Server.notes.set_built(dusk, is_built))
      expect film.note(dusk).label == ""
    }
  })
}
