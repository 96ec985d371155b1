import test_tabs { BrowserTab, css }
import time
import server/scenarios { anonymous, becomes_true, checkpoint, wait }
import ./account { mailed_code }
import ./film { Film, on_set }
import ./handovers
import ./people { invitation }
import ./reset

with scenarios, test_tabs

fn listed(tab: BrowserTab) -> List<Text> { tab.texts(css(".conflict-card .words")) }

// Adds a scene on which Marton and Greta disagree.
fn add_disputed_scene(film: Film, number: Str, day: Str) {
  roof = film.on_new_scene(number, "Roof", shoots_on: time.Date.parse(day))
  _ = roof.pair(roof.post(film.marton, "Dusk"), roof.post(film.greta, "Noon"))
}

test "each person's inbox has just the conflicts that are theirs to settle" {
  on_set(film => {
    marton = film.marton.open_tab("/conflicts")
    expect marton.is_visible("No notes disagree right now.")

    fog = film.post(film.bence, "Fog")
    _ = film.pair(fog, film.post(film.greta, "Noon"))
    id = film.pair(fog, film.post(film.marton, "Clear"))
    expect becomes_true(15s, () => marton.texts(css("nav .badge")) == ["1"])
    expect marton.texts(css("[role=tab]")) == ["For you (1)", "All open (2)", "Settled"]
    expect listed(marton) == ["Fog", "Clear"]
    marton.click("All open (2)")
    expect marton.texts(css(".conflict-card .badge")) == ["Waiting for Ilona", "Waiting for you"]

    film.settle(film.marton, id, :pick(fog))
    expect becomes_true(15s, () => marton.count(css("nav .badge")) == 0)
    expect listed(marton) == ["Fog", "Noon"]
    expect listed(film.anna.open_tab("/conflicts?show=settled"))
      == ["Fog", "This note no longer stands."]
    expect film.producer.send(Server.inbox.waiting_for_me()) == 0
  })
}

test "the most urgent conflict comes first, and a scene with no day comes last" {
  on_set(film => {
    for (number, day) in [
      ("1", ""), ("2", "2027-04-01"), ("3", "2027-02-01"), ("4", "2027-03-02"),
    ] {
      add_disputed_scene(film, number, day)
    }

    tab = film.ilona.open_tab("/conflicts")
    expect tab.texts(css(".scene-tag")) == ["3", "4", "2", "1"]
  })
}

test "the latest ruling comes first, whenever its conflict was raised" {
  on_set(film => {
    ids = ["Dusk", "Noon", "Wet", "Dry"].map(text => film.post(film.marton, text))
    (older, newer) = (film.pair(ids[0], ids[1]), film.pair(ids[2], ids[3]))
    film.settle(film.marton, newer, :pick(ids[2]))
    wait(1m)
    film.settle(film.marton, older, :pick(ids[0]))
    expect listed(film.greta.open_tab("/conflicts?show=settled")) == ["Dusk", "Noon", "Wet", "Dry"]
  })
}

test "the list has the last 50 rulings, newest first, and a board has all of its own" {
  set_time_limit(2m)
  on_set(film => {
    var ids = List<Text>()
    for number in 1..=51 {
      id = film.pair(film.post(film.marton, "Wet {number}"), film.post(film.greta, "Dry {number}"))
      film.settle(film.ilona, id, :both_stand)
      ids.push(id)
    }

    expect film.anna.send(Server.inbox.all()).settled.map(it => it.id) == ids[1..].reversed()
    expect film.anna.open_tab("/conflicts?show=settled").count(css(".conflict-card")) == 50
    expect film.anna.open_tab(film.board_address()).count(css(".rulings strong")) == 51
  })
}

fn notices(tab: BrowserTab) -> List<Text> { tab.texts(css(".alert")) }

test "a conflict that waits for an invitee says so, here and on its screen, until they accept" {
  on_set(film => {
    id = film.pair(film.post(film.marton, "Dusk"), film.post(film.greta, "Noon"))
    _ = film.pair(film.post(film.marton, "Wet"), film.post(film.marton, "Dry"))
    since = checkpoint()
    film.producer.send(Server.people.invite(invitation(film.producer, "Zsofi", boss: "Ilona")))
    code = mailed_code("Zsofi", since)
    tabs = [film.anna.open_tab("/conflicts"), film.anna.open_tab("/conflicts/{id}")]

    // Until a conflict is hers, only a producer is told that she hasn't accepted.
    film.move("Marton", "Zsofi")
    expect film.anna.send(Server.inbox.awaited_invitees()).is_empty()

    film.move("Greta", "Zsofi")
    notice = "Zsofi hasn't accepted their invitation yet."
    expect becomes_true(15s, () => tabs.all(tab => notices(tab) == [notice]))
    expect tabs.all(tab => not tab.received_text().contains("zsofi@"))

    anonymous().send(Server.reset.set_password(code, "a-password"))
    expect becomes_true(15s, () => tabs.all(tab => notices(tab).is_empty()))
    expect film.deciders() == ["Zsofi", "Marton"]
    expect film.anna.send(Server.handovers.of_conflict(id)).size == 1
  })
}
