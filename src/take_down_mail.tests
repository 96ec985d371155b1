import server/scenarios { Checkpoint, checkpoint, kill, set_peer, start, wait }
import ./film { on_set }
import ./job_mail { last_mail, mailed }
import ./notes
import ./people { invitation, invited }
import ./take_downs { left_up, listed }

with scenarios

// Only the mail about a take-down links to a scene.
pub fn told(since: Checkpoint) -> List<Text> { mailed(since, containing: "/scenes/") }

test "a take-down is mailed to its builder alone, with a link and without the words or the label" {
  on_set(film => {
    _ = invited("Dora")
    since = checkpoint()
    _ = left_up(film, "Dusk", "sky dome")
    expect told(since) == ["Anna"]
    body = last_mail("Anna", since)
    expect body.lines()[0] == "https://app.example/scenes/{film.scene_id}"
    expect body.contains("scene 14 (Market)")
    expect since.places_reached("Market") == [:mail("anna@example.com")]
    expect ["Dusk", "sky dome"].all(secret => since.places_reached(secret).is_empty())
  })
}

test "a builder of both replaced notes gets a mail for each" {
  on_set(film => {
    (fog, noon) = (film.post(film.bence, "Fog"), film.post(film.greta, "Noon"))
    id = film.pair(film.build(film.anna, fog), film.build(film.anna, noon))
    since = checkpoint()
    film.settle(film.ilona, id, :replace("Haze"))
    expect told(since) == ["Anna", "Anna"]
  })
}

test "a builder who has left, or is now an assistant, is still named, and Dora is mailed instead" {
  on_set(film => {
    _ = invited("Dora")
    (fog, has_left) = (film.build(film.anna, film.post(film.marton, "Fog")), each(true, false))
    if has_left {
      film.producer.send(Server.people.set_left(film.id_of("Anna"), true))
    } else {
      film.producer.send(Server.people.set_role(film.id_of("Anna"), :assistant))
    }

    film.producer.send(Server.people.invite(invitation(film.producer, "Zsofi")))
    since = checkpoint()
    film.marton.send(Server.notes.withdraw(fog))
    expect told(since) == ["Dora"]
    expect film.anna.send(Server.take_downs.mark_down(fog)) fails e
      and e.kind == if has_left { :signed_out } else { :forbidden }
    expect listed(film) == [("", "Anna", "")]
  })
}

test "if its builder has gone, it goes to each artist who has accepted and hasn't left" {
  on_set(film => {
    _ = (invited("Dora"), invited("Zoli"))
    film.producer.send(Server.people.invite(invitation(film.producer, "Zsofi")))
    id = film.build(film.anna, film.post(film.marton, "Fog"))
    film.producer.send(Server.people.set_role(film.id_of("Bence"), :artist))
    for name in ["Anna", "Zoli"] {
      film.producer.send(Server.people.set_left(film.id_of(name), true))
    }

    since = checkpoint()
    film.marton.send(Server.notes.withdraw(id))
    expect told(since) == ["Bence", "Dora"]
  })
}

test "a mail that waits out a restart goes to the others if its builder has left by then" {
  on_set(film => {
    _ = invited("Dora")
    since = checkpoint()
    set_peer("smtp", :down)
    _ = left_up(film, "Fog")
    film.producer.send(Server.people.set_left(film.id_of("Anna"), true))
    kill()
    set_peer("smtp", :ok)
    start([])
    wait(15m)
    expect told(since) == ["Dora"]
  })
}

test "with no artist to tell, a note is still withdrawn" {
  on_set(film => {
    id = film.build(film.anna, film.post(film.marton, "Fog"))
    film.producer.send(Server.people.set_role(film.id_of("Anna"), :head))
    since = checkpoint()
    film.marton.send(Server.notes.withdraw(id))
    expect told(since).is_empty() and film.counts() == (0, 0, 0, 1)
  })
}
