import test_tabs { css }
import server/scenarios { checkpoint, set_peer, wait }
import ./crew
import ./film { Film, on_set }
import ./job_mail { last_mail, mailed }
import ./people

with scenarios, test_tabs

test "a conflict is mailed to its decider alone, with a link and without the notes' words" {
  on_set(film => {
    since = checkpoint()
    id = film.pair(film.post(film.bence, "Fog"), film.post(film.greta, "Noon"))
    expect mailed(since) == ["Ilona"]
    body = last_mail("Ilona", since)
    expect body.lines()[0] == "https://app.example/conflicts/{id}"
    expect body.contains("scene 14 (Market)") and not body.contains("Fog")
  })
}

test "a change to the tree mails only someone whom a conflict has passed to" {
  on_set(film => {
    (fog, clear) = (film.post(film.bence, "Fog"), film.post(film.marton, "Clear"))
    film.settle(film.marton, film.pair(fog, clear), :pick(fog))
    _ = film.pair(fog, film.post(film.greta, "Noon"))
    wait(20s)

    since = checkpoint()
    film.producer.send(Server.crew.move(film.id_of("Anna"), film.id_of("Greta")))
    expect mailed(since).is_empty()
    film.producer.send(Server.crew.move(film.id_of("Bence"), film.id_of("Greta")))
    expect mailed(since) == ["Greta"]
    film.producer.send(Server.people.set_left(film.id_of("Greta"), true))
    expect mailed(since) == ["Greta", "Ilona"]
  })
}

fn overrule(film: Film, id: Str, by: Str) { film.settle(film.ilona, film.pair(id, by), :pick(by)) }

test "a decider is told of one note on hold, or of none, if the others have been overruled" {
  on_set(film => {
    (fog, noon) = (film.post(film.bence, "Fog"), film.post(film.greta, "Noon"))
    since = checkpoint()
    link = "https://app.example/conflicts/{film.pair(fog, noon)}"
    expect last_mail("Ilona", since).lines() == [
      link,
      "",
      "Two notes on scene 14 (Market) are on hold until you pick one, write a replacement or rule that both stand.",
    ]

    (losers, expected): (List<Text>, Str) = each(
      ([fog], "One note on scene 14 (Market) is on hold until you pick it or write a replacement."),
      (
        [fog, noon],
        "Both notes in a conflict on scene 14 (Market) have been overruled. Close it, or write a replacement.",
      ),
    )
    night = film.post(film.ilona, "Night")
    for id in losers { overrule(film, id, night) }
    film.move("Bence", "Greta")
    expect last_mail("Greta", since).lines() == [link, "", expected]
  })
}

type Overruled = not_at_all | before_it_passes | while_the_mail_waits

test "a mail has the holds and the choices that its screen has as it's sent, and no note's words" {
  set_time_limit(2m)
  on_set(film => {
    since = checkpoint()
    (fog, noon) = (film.post(film.bence, "Fog"), film.post(film.greta, "Noon"))
    (id, night) = (film.pair(fog, noon), film.post(film.ilona, "Night"))
    fates = [(fog, each(Overruled.all)), (noon, each(Overruled.all))]
    for (note, fate) in fates {
      if fate is :before_it_passes { overrule(film, note, night) }
    }

    wait(20s)
    set_peer("smtp", :down)
    film.move("Bence", "Greta")
    wait(20s)
    for (note, fate) in fates {
      if fate is :while_the_mail_waits { overrule(film, note, night) }
    }

    set_peer("smtp", :ok)
    wait(15m)
    mail = last_mail("Greta", since).lower_ascii()
    tab = film.greta.open_tab("/conflicts/{id}")
    held = tab.count(css(".note-on_hold"))
    expect (mail.contains("on hold"), mail.contains("one note"), mail.contains("two notes"))
      == (held > 0, held == 1, held == 2)

    offered = tab.texts(css(".answers label")).join(" ").lower_ascii()
    for choice in ["pick", "write a replacement", "both stand", "close it"] {
      expect (choice, mail.contains(choice)) == (choice, offered.contains(choice))
    }

    mails = since.outgoing_calls("MAIL")
    expect ["Fog", "Noon", "Night"].all(words => not mails.any(it => it.contains(words)))
  })
}
