import server/scenarios { anonymous, kill, start }
import ./film { on_set }
import ./boards

with scenarios

test "heads, assistants and producers post notes, and artists can't" {
  on_set(film => {
    _ = (
      film.post(film.marton, "Dusk"),
      film.post(film.bence, "Fog"),
      film.post(film.producer, "Rain"),
    )
    expect film.post(film.anna, "Snow") fails e and e.message == "Artists can't post notes."
    expect film.post(anonymous(), "Snow") fails e and e.kind is :signed_out
    expect film.marton.send(Server.notes.post("no-scene", "Snow")) fails e and e.kind is :not_found
    expect film.notes_seen(film.anna, :stands) == ["Rain", "Fog", "Dusk"]
  })
}

test "only its author withdraws a note, and artists then stop seeing it" {
  on_set(film => {
    withdrawing = Server.notes.withdraw(film.post(film.bence, "Fog"))
    for other in [copy film.marton, copy film.producer, copy film.anna] {
      expect other.send(withdrawing) fails e and e.message == "Only its author can withdraw a note."
    }

    film.bence.send(withdrawing)
    expect film.anna.send(Server.boards.of_scene(film.scene_id)).notes.is_empty()
    expect film.notes_seen(film.greta, :withdrawn) == ["Fog"]
    expect film.bence.send(withdrawing) fails e and e.message == "That note no longer stands."
  })
}

test "a note is posted once, even if it's sent again after the server is killed" {
  on_set(film => {
    same_call = film.marton.with_header("idempotency-key", "k1")
    _ = film.post(same_call, "Dusk")
    kill()
    start([])
    _ = film.post(same_call, "Dusk")
    expect film.notes_seen(film.anna, :stands) == ["Dusk"]
  })
}

test "a note is shown as it was typed, whatever its comparison ignores" {
  on_set(film => {
    text = " Du\u{ad}sk \n sky!."
    _ = film.post(film.marton, text)
    expect film.notes_seen(film.anna, :stands) == [text]
  })
}
