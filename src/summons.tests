import server/scenarios { Checkpoint, checkpoint, last_as_reply, wait }
import ./account { address_of }
import ./crew
import ./film { on_set }
import ./people

with scenarios

// Names someone once for each mail that they've been sent.
fn mailed(since: Checkpoint) -> List<Text> {
  wait(20s)
  ["Producer", "Ilona", "Marton", "Bence", "Greta", "Anna"].flat_map(name => {
    since.outgoing_calls("MAIL {address_of(name)}").map(_ => Text(name))
  })
}

test "a conflict is mailed to its decider alone, with a link and without the notes' words" {
  on_set(film => {
    since = checkpoint()
    id = film.pair(film.post(film.bence, "Fog"), film.post(film.greta, "Noon"))
    expect mailed(since) == ["Ilona"]
    body = last_as_reply(since.outgoing_calls("MAIL ilona@example.com")).body
    expect body.lines()[0] == "https://app.example/conflicts/{id}"
    expect body.contains("scene 14 (Market)") and not body.contains("Fog")
  })
}

test "a change to the tree mails only someone whom a conflict has passed to" {
  on_set(film => {
    (fog, clear) = (film.post(film.bence, "Fog"), film.post(film.marton, "Clear"))
    film.settle(film.marton, film.pair(fog, clear), :pick(fog))
    _ = film.pair(fog, film.post(film.greta, "Noon"))
    wait(20s)

    since = checkpoint()
    film.producer.send(Server.crew.move(film.id_of("Anna"), film.id_of("Greta")))
    expect mailed(since).is_empty()
    film.producer.send(Server.crew.move(film.id_of("Bence"), film.id_of("Greta")))
    expect mailed(since) == ["Greta"]
    film.producer.send(Server.people.set_left(film.id_of("Greta"), true))
    expect mailed(since) == ["Ilona", "Greta"]
  })
}
