import tasks
import server/scenarios
import ./film { Film, on_set }
import ./people
import ./crew

with scenarios

test "pairing two notes puts both on hold, and leaves the others standing" {
  on_set(film => {
    (dusk, noon) = (film.post(film.marton, "Dusk"), film.post(film.greta, "Noon"))
    _ = film.post(film.bence, "Fog")
    _ = film.pair(dusk, noon)
    expect film.notes_seen(film.anna, :on_hold) == ["Noon", "Dusk"]
    expect film.notes_seen(film.anna, :stands) == ["Fog"]
    expect film.marton.send(Server.notes.withdraw(dusk)) fails e
      and e.message
        == "That note is on hold, so it can't be withdrawn until its conflicts are settled."
  })
}

test "a conflict goes to the lowest person who is at or above both authors" {
  on_set(film => {
    (fog, smoke) = (film.post(film.bence, "Fog"), film.post(film.bence, "Smoke"))
    for other in [
      film.post(film.marton, "Dusk"),
      film.post(film.greta, "Noon"),
      film.post(film.producer, "Rain"),
      copy smoke,
    ] {
      _ = film.pair(fog, other)
    }

    expect film.deciders() == ["Marton", "Ilona", "Producer", "Bence"]
  })
}

test "an open conflict follows the tree, and passes over someone who has left" {
  on_set(film => {
    _ = film.pair(film.post(film.bence, "Fog"), film.post(film.greta, "Noon"))
    film.producer.send(Server.crew.move(film.id_of("Marton"), film.id_of("Greta")))
    expect film.deciders() == ["Greta"]
    film.producer.send(Server.people.set_left(film.id_of("Greta"), true))
    expect film.deciders() == ["Ilona"]
  })
}

test "only an artist pairs notes" {
  on_set(film => {
    pairing = Server.conflicts.pair(film.post(film.bence, "Fog"), film.post(film.greta, "Noon"), "")
    for other in [copy film.producer, copy film.marton, copy film.bence] {
      expect other.send(pairing) fails e and e.message == "Only an artist can pair notes."
    }
  })
}

test "a pair has to be two different notes that are still on one scene" {
  on_set(film => {
    (dusk, fog) = (film.post(film.marton, "Dusk"), film.post(film.bence, "Fog"))
    elsewhere = film.on_new_scene("2", "Roof").post(film.greta, "Noon")
    film.bence.send(Server.notes.withdraw(fog))
    expect film.pair(dusk, dusk) fails e and e.message == "Choose two different notes."
    expect film.pair(dusk, elsewhere) fails e and e.message.contains("on different scenes")
    expect film.pair(dusk, fog) fails e and e.message.contains("no longer stands")
    expect film.pair(fog, dusk) fails e and e.message.contains("no longer stands")
    expect film.pair(dusk, "no-note") fails e and e.kind is :not_found
    expect film.notes_seen(film.anna, :stands) == ["Dusk"]
  })
}

// Each generated number is a run with another order of the tasks.
test "two artists who pair the same notes at once make one conflict" (_order: u32) {
  set_time_limit(2m)
  on_set(film => {
    artists = [copy film.anna, people.invited("Zoli").0]
    ids = [film.post(film.marton, "Dusk"), film.post(film.greta, "Noon")]
    simulate(only: [], () => {
      replies = tasks.map_index(2, i => {
        artists[i].post_call(Server.conflicts.pair(ids[i], ids[1 - i], ""))
      })

      expect replies.count(reply => reply.contains("already been paired")) == 1
      expect film.deciders() == ["Ilona"]
    })
  })
}

// Each generated number is a run with another order of the tasks.
test "if a note is paired as it's withdrawn, just one of those happens" (_order: u32) {
  set_time_limit(2m)
  on_set(film => {
    (dusk, noon) = (film.post(film.marton, "Dusk"), film.post(film.greta, "Noon"))
    simulate(only: [], () => {
      _ = tasks.map_index(2, i => {
        if i == 0 { return film.marton.post_call(Server.notes.withdraw(dusk)) }
        film.anna.post_call(Server.conflicts.pair(dusk, noon, ""))
      })

      expect film.deciders().size + film.notes_seen(film.greta, :withdrawn).size == 1
    })
  })
}
