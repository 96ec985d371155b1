// What becomes of a queued mail that the relay doesn't take.
import server/scenarios { Checkpoint, checkpoint, kill, last_as_reply, set_peer, start, wait }
import ./account { address_of }
import ./film { on_set }
import ./people { invited }
import ./take_downs { left_up }

with scenarios

// Names someone once for each mail that they've been sent, in the order of the alphabet.
pub fn mailed(since: Checkpoint, containing: Str = "") -> List<Text> {
  wait(20s)
  mails = since.outgoing_calls("MAIL").filter(mail => mail.contains(containing))
  mails.map(mail => name_at(mail.header("to"))).sorted()
}

// This undoes `address_of`.
fn name_at(address: Str) -> Text {
  name = address.cut('@').0
  name[..1].upper_ascii() + name[1..]
}

pub fn last_mail(name: Str, since: Checkpoint) -> Text {
  wait(20s)
  last_as_reply(since.outgoing_calls("MAIL {address_of(name)}")).body
}

test "after an outage, a closed take-down is still mailed, and a settled conflict isn't" {
  on_set(film => {
    (dora, since) = (invited("Dora").0, checkpoint())
    set_peer("smtp", :down)
    expect dora.send(Server.take_downs.mark_down(left_up(film, "Tram")))
    id = film.pair(film.post(film.marton, "Dusk"), film.post(film.greta, "Noon"))
    film.settle(film.ilona, id, :both_stand)
    expect mailed(since).is_empty()

    set_peer("smtp", :ok)
    wait(15m)
    expect mailed(since) == ["Anna"]
    expect since.outgoing_calls("MAIL")[0].header("subject") == "There's scenery to take down"
    expect last_mail("Anna", since).lines() == [
      "https://app.example{film.board_address()}",
      "",
      "A note that was built for scene 14 (Market) no longer stands. Take its scenery down, or keep it for another note.",
    ]
  })
}

test "a mail that's refused for good, as by a full mailbox, is logged and isn't sent again" {
  on_set(film => {
    since = checkpoint()
    set_peer("smtp", :status(552))
    _ = film.pair(film.post(film.marton, "Wet"), film.post(film.greta, "Dry"))
    wait(20s)
    expect since.log_lines().any(line => line.contains("gave up") and line.contains("refused (552"))

    set_peer("smtp", :ok)
    kill()
    start([])
    wait(15m)
    expect mailed(since).is_empty() and film.deciders() == ["Ilona"]
  })
}
