// Posting and withdrawing a note.
import test_tabs { css }
import server/scenarios { anonymous, becomes_true, kill, start, wait }
import ./boards { standing }
import ./film { on_set }

with scenarios, test_tabs

// ## Posting

test "heads, assistants and producers post notes, and artists can't" {
  on_set(film => {
    _ = (
      film.post(film.marton, "Dusk"),
      film.post(film.bence, "Fog"),
      film.post(film.producer, "Rain"),
    )
    expect film.post(film.anna, "Snow") fails e and e.message == "Artists can't post notes."
    expect film.post(anonymous(), "Snow") fails e and e.kind is :signed_out
    expect film.marton.send(Server.notes.post("no-scene", "Snow")) fails e and e.kind is :not_found
    expect film.notes_seen(film.anna, :stands) == ["Rain", "Fog", "Dusk"]
  })
}

test "a note is posted once, even if it's sent again after the server is killed" {
  on_set(film => {
    same_call = film.marton.with_header("idempotency-key", "k1")
    _ = film.post(same_call, "Dusk")
    kill()
    start([])
    _ = film.post(same_call, "Dusk")
    expect film.notes_seen(film.anna, :stands) == ["Dusk"]
  })
}

test "a note is shown as it was typed, whatever its comparison ignores" {
  on_set(film => {
    text = " Du\u{ad}sk \n sky!."
    _ = film.post(film.marton, text)
    expect film.notes_seen(film.anna, :stands) == [text]
  })
}

test "a note that's posted appears on an artist's open board, under its author's name" {
  on_set(film => {
    (anna, marton) =
      (film.anna.open_tab(film.board_address()), film.marton.open_tab(film.board_address()))
    expect anna.is_visible("No notes stand on this scene.") and not anna.is_visible("Post note")

    _ = film.post(film.bence, "Fog")
    marton.type("New note", "Dusk")
    marton.click("Post note")
    expect marton.value("New note") == ""
    expect becomes_true(15s, () => standing(anna) == ["Dusk", "Fog"])
    expect anna.texts(css(".standing .author strong")) == ["Marton", "Bence"]
    expect anna.texts(css(".standing h2")) == ["What stands 2"]
  })
}

test "a blank note is refused in plain words" {
  on_set(film => {
    tab = film.marton.open_tab(film.board_address())
    tab.type("New note", "  ")
    tab.click("Post note")
    expect tab.is_visible("Write a note of up to 1,000 characters.")
  })
}

test "a note is posted once, whatever the network does" {
  on_set(film => {
    tab = film.marton.open_tab(film.board_address())
    tab.type("New note", "Dusk")
    tab.set_network(each(:lost_request(1), :lost_reply(1), :repeat(5s)))
    tab.click("Post note")
    wait(45s)
    expect standing(tab) == ["Dusk"] and tab.value("New note") == ""
  })
}

// ## Withdrawing

test "only its author withdraws a note, and artists then stop seeing it" {
  on_set(film => {
    withdrawing = Server.notes.withdraw(film.post(film.bence, "Fog"))
    for other in [copy film.marton, copy film.producer, copy film.anna] {
      expect other.send(withdrawing) fails e and e.message == "Only its author can withdraw a note."
    }

    film.bence.send(withdrawing)
    expect film.anna.send(Server.boards.of_scene(film.scene_id)).notes.is_empty()
    expect film.notes_seen(film.greta, :withdrawn) == ["Fog"]
    expect film.bence.send(withdrawing) fails e and e.message == "That note no longer stands."
  })
}

test "an author withdraws their own note, which moves out of what stands" {
  on_set(film => {
    _ = (film.post(film.marton, "Dusk"), film.post(film.bence, "Fog"))
    tab = film.marton.open_tab(film.board_address())
    expect not tab.is_visible("Withdraw Fog")
    tab.click("Withdraw Dusk")
    tab.click("Withdraw it")
    tab.click("No longer standing (1)")
    expect standing(tab) == ["Fog"] and tab.texts(css(".past .words")) == ["Dusk"]
    expect film.anna.open_tab(film.board_address()).count(css(".past")) == 0
  })
}

test "the question before a withdrawal says who has built the note, even as it's being asked" {
  on_set(film => {
    dusk = film.post(film.marton, "Dusk")
    tab = film.marton.open_tab(film.board_address())
    tab.click("Withdraw Dusk")
    expect tab.count(css("dialog .warning")) == 0
    _ = film.build(film.anna, dusk)
    warning = "Anna has built it, so that will have to be taken down."
    expect becomes_true(15s, () => tab.is_visible(warning))
    tab.click("Cancel")
    expect standing(tab) == ["Dusk"] and not tab.is_visible(warning)

    for target in ["Withdraw Dusk", "Withdraw it"] { tab.click(target) }
    expect film.counts() == (0, 0, 0, 1)
  })
}

test "an author whose note is put on hold while they're asked is told why it wasn't withdrawn" {
  on_set(film => {
    (dusk, noon) = (film.post(film.marton, "Dusk"), film.post(film.greta, "Noon"))
    tab = film.marton.open_tab(film.board_address())
    tab.click("Withdraw Dusk")
    _ = film.pair(dusk, noon)
    wait(15s)
    tab.click("Withdraw it")
    expect tab.has_text(css("body"), "That note is on hold, so it can't be withdrawn")
  })
}
