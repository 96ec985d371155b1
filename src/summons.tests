import server/scenarios { Checkpoint, checkpoint, last_as_reply, wait }
import ./account { address_of }
import ./crew
import ./film { Film, on_set }
import ./people

with scenarios

// Names someone once for each mail that they've been sent.
fn mailed(since: Checkpoint) -> List<Text> {
  wait(20s)
  ["Producer", "Ilona", "Marton", "Bence", "Greta", "Anna"].flat_map(name => {
    since.outgoing_calls("MAIL {address_of(name)}").map(_ => Text(name))
  })
}

test "a conflict is mailed to its decider alone, with a link and without the notes' words" {
  on_set(film => {
    since = checkpoint()
    id = film.pair(film.post(film.bence, "Fog"), film.post(film.greta, "Noon"))
    expect mailed(since) == ["Ilona"]
    body = last_as_reply(since.outgoing_calls("MAIL ilona@example.com")).body
    expect body.lines()[0] == "https://app.example/conflicts/{id}"
    expect body.contains("scene 14 (Market)") and not body.contains("Fog")
  })
}

test "a change to the tree mails only someone whom a conflict has passed to" {
  on_set(film => {
    (fog, clear) = (film.post(film.bence, "Fog"), film.post(film.marton, "Clear"))
    film.settle(film.marton, film.pair(fog, clear), :pick(fog))
    _ = film.pair(fog, film.post(film.greta, "Noon"))
    wait(20s)

    since = checkpoint()
    film.producer.send(Server.crew.move(film.id_of("Anna"), film.id_of("Greta")))
    expect mailed(since).is_empty()
    film.producer.send(Server.crew.move(film.id_of("Bence"), film.id_of("Greta")))
    expect mailed(since) == ["Greta"]
    film.producer.send(Server.people.set_left(film.id_of("Greta"), true))
    expect mailed(since) == ["Ilona", "Greta"]
  })
}

fn last_mail(name: Str, since: Checkpoint) -> Text {
  wait(20s)
  last_as_reply(since.outgoing_calls("MAIL {address_of(name)}")).body
}

fn overrule(film: Film, id: Str, by: Str) { film.settle(film.ilona, film.pair(id, by), :pick(by)) }

test "a decider is told of one note on hold, or of none, if the others have been overruled" {
  on_set(film => {
    (fog, noon) = (film.post(film.bence, "Fog"), film.post(film.greta, "Noon"))
    since = checkpoint()
    link = "https://app.example/conflicts/{film.pair(fog, noon)}"
    expect last_mail("Ilona", since).lines() == [
      link,
      "",
      "Two notes on scene 14 (Market) are on hold until you pick one, write a replacement or rule that both stand.",
    ]

    (losers, expected): (List<Text>, Str) = each(
      ([fog], "One note on scene 14 (Market) is on hold until you pick it or write a replacement."),
      (
        [fog, noon],
        "Both notes in a conflict on scene 14 (Market) have been overruled. Close it, or write a replacement.",
      ),
    )
    night = film.post(film.ilona, "Night")
    for id in losers { overrule(film, id, night) }
    film.move("Bence", "Greta")
    expect last_mail("Greta", since).lines() == [link, "", expected]
  })
}
