// Pairing two notes, and whom their conflict goes to.
import tasks
import test_tabs { BrowserTab, css }
import server/scenarios { becomes_true }
import ./boards { standing }
import ./crew
import ./film { on_set }
import ./people

with scenarios, test_tabs

test "pairing two notes puts both on hold, and leaves the others standing" {
  on_set(film => {
    (dusk, noon) = (film.post(film.marton, "Dusk"), film.post(film.greta, "Noon"))
    _ = film.post(film.bence, "Fog")
    _ = film.pair(dusk, noon)
    expect film.notes_seen(film.anna, :on_hold) == ["Noon", "Dusk"]
    expect film.notes_seen(film.anna, :stands) == ["Fog"]
    expect film.marton.send(Server.notes.withdraw(dusk)) fails e
      and e.message
        == "That note is on hold, so it can't be withdrawn until its conflicts are settled."
  })
}

test "a conflict goes to the lowest person who is at or above both authors" {
  on_set(film => {
    (fog, smoke) = (film.post(film.bence, "Fog"), film.post(film.bence, "Smoke"))
    for other in [
      film.post(film.marton, "Dusk"),
      film.post(film.greta, "Noon"),
      film.post(film.producer, "Rain"),
      copy smoke,
    ] {
      _ = film.pair(fog, other)
    }

    expect film.deciders() == ["Marton", "Ilona", "Producer", "Bence"]
  })
}

test "an open conflict follows the tree, and passes over someone who has left" {
  on_set(film => {
    _ = film.pair(film.post(film.bence, "Fog"), film.post(film.greta, "Noon"))
    film.producer.send(Server.crew.move(film.id_of("Marton"), film.id_of("Greta")))
    expect film.deciders() == ["Greta"]
    film.producer.send(Server.people.set_left(film.id_of("Greta"), true))
    expect film.deciders() == ["Ilona"]
  })
}

test "only an artist pairs notes" {
  on_set(film => {
    pairing = Server.conflicts.pair(film.post(film.bence, "Fog"), film.post(film.greta, "Noon"), "")
    for other in [copy film.producer, copy film.marton, copy film.bence] {
      expect other.send(pairing) fails e and e.message == "Only an artist can pair notes."
    }
  })
}

test "a pair has to be two different notes that are still on one scene" {
  on_set(film => {
    (dusk, fog) = (film.post(film.marton, "Dusk"), film.post(film.bence, "Fog"))
    elsewhere = film.on_new_scene("2", "Roof").post(film.greta, "Noon")
    film.bence.send(Server.notes.withdraw(fog))
    expect film.pair(dusk, dusk) fails e and e.message == "Choose two different notes."
    expect film.pair(dusk, elsewhere) fails e and e.message.contains("on different scenes")
    expect film.pair(dusk, fog) fails e and e.message.contains("no longer stands")
    expect film.pair(fog, dusk) fails e and e.message.contains("no longer stands")
    expect film.pair(dusk, "no-note") fails e and e.kind is :not_found
    expect film.notes_seen(film.anna, :stands) == ["Dusk"]
  })
}

// Each generated number is a run with another order of the tasks.
test "two artists who pair the same notes at once make one conflict" (_order: u32) {
  set_time_limit(2m)
  on_set(film => {
    artists = [copy film.anna, people.invited("Zoli").0]
    ids = [film.post(film.marton, "Dusk"), film.post(film.greta, "Noon")]
    simulate(only: [], () => {
      replies = tasks.map_index(2, i => {
        artists[i].post_call(Server.conflicts.pair(ids[i], ids[1 - i], ""))
      })

      expect replies.count(reply => reply.contains("already been paired")) == 1
      expect film.deciders() == ["Ilona"]
    })
  })
}

// Each generated number is a run with another order of the tasks.
test "if a note is paired as it's withdrawn, just one of those happens" (_order: u32) {
  set_time_limit(2m)
  on_set(film => {
    (dusk, noon) = (film.post(film.marton, "Dusk"), film.post(film.greta, "Noon"))
    simulate(only: [], () => {
      _ = tasks.map_index(2, i => {
        if i == 0 { return film.marton.post_call(Server.notes.withdraw(dusk)) }
        film.anna.post_call(Server.conflicts.pair(dusk, noon, ""))
      })

      expect film.deciders().size + film.notes_seen(film.greta, :withdrawn).size == 1
    })
  })
}

// ## On the board

fn held(tab: BrowserTab) -> List<Text> { tab.texts(css(".on-hold .words")) }

test "an artist sees whom two notes would go to, and pairs them" {
  on_set(film => {
    _ = (film.post(film.bence, "Fog"), film.post(film.greta, "Noon"), film.post(film.marton, "Wet"))
    tab = film.anna.open_tab(film.board_address())
    tab.click("Pair Fog")
    expect tab.is_visible("Now choose the note that conflicts with “Fog”")
    tab.click("Pair Noon")
    expect tab.texts(css(".decider strong")) == ["Ilona"]
    tab.type("Why can't both be built?", "Fog hides the sun.")
    tab.click("Put both on hold")
    expect standing(tab) == ["Wet"] and not tab.is_visible("Fog")
    expect tab.texts(css("main h2")) == ["What stands 1", "On hold 2"]

    ilona = film.ilona.open_tab(film.board_address())
    expect held(ilona) == ["Noon", "Fog"] and not ilona.is_visible("Pair Wet")
    ilona.click(css(".conflict-link", showing: "Waiting for you"))
    expect ilona.is_visible("Fog hides the sun.")
  })
}

test "an artist pairs a held note with a third, but not twice with the same one" {
  on_set(film => {
    _ = film.pair(film.post(film.bence, "Fog"), film.post(film.greta, "Noon"))
    _ = film.post(film.marton, "Clear")
    tab = film.anna.open_tab(film.board_address())
    tab.click("Don't build these yet")
    for target in ["Pair Fog", "Pair Noon", "Put both on hold"] { tab.click(target) }
    expect tab.is_visible("Those two notes have already been paired.")

    for target in ["Cancel", "Pair Fog", "Pair Clear", "Put both on hold"] { tab.click(target) }
    expect tab.texts(css("main h2")) == ["What stands 0", "On hold 3"]
    expect tab.texts(css(".conflict-link strong")) == ["Waiting for Marton", "Waiting for Ilona"]
    expect tab.texts(css(".conflict-link small"))
      == ["Notes by Bence and Marton", "Notes by Bence and Greta"]
  })
}

test "an artist is told if the note that they've chosen is withdrawn or moved" {
  on_set(film => {
    fog = film.post(film.bence, "Fog")
    tab = film.anna.open_tab(film.board_address())
    tab.click("Pair Fog")
    if each(true, false) {
      film.bence.send(Server.notes.withdraw(fog))
    } else {
      film.on_new_scene("15", "Roof").move_here(film.bence, fog)
    }

    notice = "The note that you chose no longer stands on this scene."
    expect becomes_true(15s, () => tab.is_visible(notice))
  })
}
