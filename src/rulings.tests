// Settling a conflict. shown.tests has the screen on which that's done.
import tasks
import server/scenarios { anonymous }
import ./boards
import ./crew
import ./film { on_set }
import ./schedule

with scenarios

test "picking a note lets it stand, and artists stop seeing the other" {
  on_set(film => {
    ids = [film.post(film.marton, "Dusk"), film.post(film.greta, "Noon")]
    (picked, words) = (each(0, 1), ["Dusk", "Noon"])
    film.settle(film.ilona, film.pair(ids[0], ids[1]), :pick(ids[picked]))
    expect film.notes_seen(film.anna, :stands) == [words[picked]]
    expect film.notes_seen(film.anna, each(:on_hold, :overruled)).is_empty()
    expect film.notes_seen(film.greta, :overruled) == [words[1 - picked]]
  })
}

test "a replacement overrules both notes, and is routed by its decider's place from then on" {
  on_set(film => {
    id = film.pair(film.post(film.bence, "Fog"), film.post(film.marton, "Clear"))
    film.settle(film.marton, id, :replace("Haze"))
    expect film.notes_seen(film.anna, :stands) == ["Haze"]
    expect film.notes_seen(film.bence, :overruled) == ["Clear", "Fog"]

    haze = film.anna.send(Server.boards.of_scene(film.scene_id)).notes[0].id
    _ = film.pair(haze, film.post(film.bence, "Smoke"))
    expect film.deciders() == ["Marton"]
  })
}

test "a replacement doesn't take on the other open conflicts of the notes that it replaces" {
  on_set(film => {
    red = film.post(film.marton, "Red tram")
    _ = film.pair(red, film.post(film.ilona, "No tram"))
    film.settle(film.marton, film.pair(red, film.post(film.bence, "Blue tram")), :replace("A tram"))
    expect film.notes_seen(film.anna, :stands) == ["A tram"]
    expect film.notes_seen(film.anna, :on_hold) == ["No tram"] and film.deciders() == ["Ilona"]
  })
}

test "nobody but the decider can settle a conflict, not even someone above them" {
  on_set(film => {
    fog = film.post(film.bence, "Fog")
    id = film.pair(fog, film.post(film.marton, "Clear"))
    for other in [film.producer, film.ilona, film.greta, film.bence, film.anna] {
      for choice in [Choice.pick(fog), :replace("Haze"), :both_stand, :close] {
        expect film.settle(other, id, choice) fails e
          and e.message == "Only Marton can settle this conflict."
      }
    }

    expect film.settle(anonymous(), id, :pick(fog)) fails e and e.kind is :signed_out
    expect film.notes_seen(film.anna, :on_hold).size == 2
  })
}

test "after a move, only the new decider can settle, even if they're an artist" {
  on_set(film => {
    id = film.pair(film.post(film.marton, "Dusk"), film.post(film.greta, "Noon"))
    for head in ["Marton", "Greta"] {
      film.producer.send(Server.crew.move(film.id_of(head), film.id_of("Anna")))
    }

    expect film.settle(film.ilona, id, :replace("Dawn")) fails e
      and e.message == "Only Anna can settle this conflict."
    film.settle(film.anna, id, :replace("Night"))
    expect film.notes_seen(film.anna, :stands) == ["Night"]
  })
}

test "a note that wins one conflict stays on hold until its other is settled" {
  on_set(film => {
    dusk = film.post(film.marton, "Dusk")
    with_bence = film.pair(dusk, film.post(film.bence, "Night"))
    with_greta = film.pair(film.post(film.greta, "Noon"), dusk)
    film.settle(film.marton, with_bence, :pick(dusk))
    expect film.notes_seen(film.anna, :on_hold) == ["Noon", "Dusk"]
    film.settle(film.ilona, with_greta, :pick(dusk))
    expect film.notes_seen(film.anna, :stands) == ["Dusk"]
  })
}

test "a note that loses one conflict can't be brought back by winning its other" {
  on_set(film => {
    (night, dusk) = (film.post(film.bence, "Night"), film.post(film.marton, "Dusk"))
    noon = film.post(film.greta, "Noon")
    (lower, higher) = (film.pair(night, dusk), film.pair(night, noon))
    before = film.question(higher)
    film.settle(film.marton, lower, :pick(dusk))
    expect film.notes_seen(film.anna, :on_hold) == ["Noon"]

    from_old_screen = Server.rulings.settle(Seen.of(before), :pick(night), "")
    expect film.ilona.send(from_old_screen) fails e and e.message.contains("Look again")
    expect film.settle(film.ilona, higher, :pick(night)) fails e
      and e.message == "That note was overruled, and can't return."
    expect film.settle(film.ilona, higher, :pick(dusk)) fails e
      and e.message == "That note isn't in this conflict."
    expect film.settle(film.ilona, higher, :close) fails e and e.message.contains("Pick a note")
    film.settle(film.ilona, higher, :pick(noon))
    expect film.notes_seen(film.anna, :stands) == ["Noon", "Dusk"]
  })
}

// Each generated number is a run with another order of the tasks.
test "of two rulings at once, one holds and the other is told" (_order: u32) {
  set_time_limit(2m)
  on_set(film => {
    ids = [film.post(film.marton, "Dusk"), film.post(film.greta, "Noon")]
    seen = Seen.of(film.question(film.pair(ids[0], ids[1])))
    simulate(only: [], () => {
      replies = tasks.map_index(2, i => {
        film.ilona.post_call(Server.rulings.settle(seen, :pick(ids[i]), ""))
      })

      expect replies.count(reply => reply.contains("Ilona has already settled this")) == 1
      winner = if replies[0].contains("already") { "Noon" } else { "Dusk" }
      expect film.notes_seen(film.anna, :stands) == [winner]
    })
  })
}

test "a replacement is saved once and whole, even if the server crashes or its disk fails" {
  on_set(film => {
    id = film.pair(film.post(film.marton, "Dusk"), film.post(film.greta, "Noon"))
    settling = Server.rulings.settle(Seen.of(film.question(id)), :replace("Dawn"), "")
    same_call = film.ilona.with_header("idempotency-key", "k1")
    _ = simulate(() => same_call.post_call(settling))
    same_call.send(settling)
    expect film.notes_seen(film.greta, :stands) == ["Dawn"]
    expect film.notes_seen(film.greta, :overruled) == ["Noon", "Dusk"]
  })
}

// ## Both stand

test "a mistaken pair is undone by its decider alone, and can be paired again" {
  on_set(film => {
    (wet, tram) = (film.post(film.marton, "Wet cobbles"), film.post(film.greta, "Red tram"))
    film.anna.send(Server.notes.set_built(wet, true))
    id = film.pair(wet, tram)
    for other in [film.anna, film.marton, film.producer] {
      expect film.settle(other, id, :both_stand) fails e
        and e.message == "Only Ilona can settle this conflict."
    }

    film.settle(film.ilona, id, :both_stand)
    expect film.notes_seen(film.anna, :stands) == ["Red tram", "Wet cobbles"]
    settled = film.anna.send(Server.conflicts.one(id))
    expect settled.first.built_by == "Anna"
    row = copy film.anna.send(Server.schedule.all()).scenes[0]
    expect (row.built, row.to_build, row.on_hold) == (1, 1, 0)

    expect film.pair(wet, tram) != id
    expect film.notes_seen(film.anna, :on_hold) == ["Red tram", "Wet cobbles"]
    expect film.anna.send(Server.conflicts.one(id)).progress == settled.progress
  })
}

test "Both stand lifts no other conflict's hold, and brings back no overruled note" {
  on_set(film => {
    a = film.post(film.marton, "A")
    others = ["B", "C", "D"].map(text => film.post(film.greta, text))
    is_a_first = each(true, false)
    ids = others.map(other => if is_a_first { film.pair(a, other) } else { film.pair(other, a) })
    film.settle(film.ilona, ids[0], :both_stand)
    expect film.notes_seen(film.anna, :stands) == ["B"]
    expect film.notes_seen(film.anna, :on_hold) == ["D", "C", "A"]

    from_old_screen = Server.rulings.settle(Seen.of(film.question(ids[2])), :both_stand, "")
    film.settle(film.ilona, ids[1], :pick(others[1]))
    expect film.ilona.send(from_old_screen) fails e and e.message.contains("Look again")
    expect film.settle(film.ilona, ids[2], :both_stand) fails e
      and e.message == "One of these notes was overruled, and can't return."
    expect film.notes_seen(film.greta, :overruled) == ["A"]
    expect film.notes_seen(film.anna, :on_hold) == ["D"]
  })
}
