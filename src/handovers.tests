import calls { Edit }
import test_tabs { BrowserTab, css }
import server/scenarios { TestClient, becomes_true, kill, start, wait }
import ./crew { Card }
import ./film { Film, on_set }
import ./people { invitation }

with scenarios

fn lines(reader: TestClient, conflict_id: Str) -> List<Text> {
  reader.send(Server.handovers.of_conflict(conflict_id))
    .map(it => "From {it.from} to {it.to}, by {it.by}")
}

// This one is Ilona's.
fn dusk_or_noon(film: Film) -> Text {
  film.pair(film.post(film.marton, "Dusk"), film.post(film.greta, "Noon"))
}

test "a producer who steers a conflict to themselves leaves a line on it, and on no other" {
  on_set(film => {
    steered = dusk_or_noon(film)
    other = film.pair(film.post(film.marton, "Wet"), film.post(film.marton, "Dry"))
    film.move("Greta", "Producer")
    film.settle(film.producer, steered, :replace("Dawn"))
    film.move("Greta", "Ilona")
    kill()
    start([])
    for reader in [film.ilona, film.anna] {
      expect lines(reader, steered) == ["From Ilona to Producer, by Producer"]
      expect lines(reader, other).is_empty()
    }
  })
}

test "leaving and coming back each add a line, oldest first" {
  on_set(film => {
    id = dusk_or_noon(film)
    for has_left in [true, false] {
      film.producer.send(Server.people.set_left(film.id_of("Ilona"), has_left))
    }

    expect lines(film.anna, id)
      == ["From Ilona to Producer, by Producer", "From Producer to Ilona, by Producer"]
  })
}

test "a new top adds a line, which names the producer who did it and outlasts a new name" {
  on_set(film => {
    (id, greta) = (dusk_or_noon(film), film.id_of("Greta"))
    people.invited("Pal", :producer).0.send(Server.crew.put_at_top(greta))
    card = Card { name: "Greta", job: "Designer" }
    _ = film.producer.send(Server.crew.edit_card(greta, Edit.of(card, Card { ..card, name: "G" })))
    expect lines(film.anna, id) == ["From Ilona to Greta, by Pal"]
  })
}

test "the lines still name an invitee whose invitation has been withdrawn" {
  on_set(film => {
    id = dusk_or_noon(film)
    film.producer.send(Server.people.invite(invitation(film.producer, "Zsofi", boss: "Ilona")))
    film.move("Marton", "Zsofi")
    expect lines(film.anna, id).is_empty()
    film.move("Greta", "Zsofi")
    expect lines(film.anna, id) == ["From Ilona to Zsofi, by Producer"]

    for head in ["Marton", "Greta"] { film.move(head, "Ilona") }
    film.producer.send(Server.people.withdraw(film.id_of("Zsofi")))
    expect lines(film.anna, id)
      == ["From Ilona to Zsofi, by Producer", "From Zsofi to Ilona, by Producer"]
  })
}

test "a move and its line are saved together and once, even if the server crashes" {
  on_set(film => {
    id = dusk_or_noon(film)
    moving = Server.crew.move(film.id_of("Greta"), film.id_of("Producer"))
    _ = simulate(() => film.producer.post_call(moving))
    expect lines(film.anna, id).size == if film.deciders() == ["Ilona"] { 0 } else { 1 }
    film.producer.send(moving)
    expect lines(film.anna, id) == ["From Ilona to Producer, by Producer"]
  })
}

fn on_screen(tab: BrowserTab) -> List<Text> { tab.texts(css(".handovers li")) }

test "a conflict's screen gains each line with its time, and keeps them after the ruling"
    with test_tabs {
  on_set(film => {
    id = dusk_or_noon(film)
    anna = film.anna.open_tab("/conflicts/{id}")
    expect anna.count(css(".handovers")) == 0

    film.move("Greta", "Producer")
    first = "From Ilona to Producer Producer changed the crew on Mar 1, 2027, 9:00 AM"
    expect becomes_true(15s, () => on_screen(anna) == [first])

    wait(5m)
    film.move("Greta", "Marton")
    film.settle(film.marton, id, :both_stand)
    film.move("Greta", "Ilona")
    second = "From Producer to Marton Producer changed the crew on Mar 1, 2027, 9:05 AM"
    expect on_screen(film.ilona.open_tab("/conflicts/{id}")) == [first, second]
  })
}
