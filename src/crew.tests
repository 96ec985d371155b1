import tasks
import server/scenarios { TestClient }
import ./account { signed_in }
import ./main { play }
import ./people { invited }

with scenarios

// Gives a line such as "ann < Producer" for each person.
fn reporting_lines(client: TestClient) -> List<Text> {
  everyone = client.send(Server.crew.chart())
  everyone.map(person => {
    boss = everyone.first_where(it => person.boss == it.id)
    "{person.card.name} < {boss?.card.name else "nobody"}"
  })
}

test "nobody can be moved under themselves or their own team" {
  play(() => {
    ((_, ann), (_, bo)) = (invited("ann"), invited("bo", boss: "ann"))
    ((_, cy), producer) = (invited("cy", boss: "bo"), signed_in("producer"))
    expect producer.send(Server.crew.move(ann, ann)) fails e
      and e.message == "Nobody can report to themselves."
    expect producer.send(Server.crew.move(ann, cy)) fails e
      and e.message == "cy is below ann, so can't be above them too."
    producer.send(Server.crew.move(cy, ann))
    producer.send(Server.crew.move(bo, cy))
    expect reporting_lines(producer)
      == ["ann < Producer", "bo < cy", "cy < ann", "Producer < nobody"]
  })
}

test "someone who is put at the top keeps their team, and the old top reports to them" {
  play(() => {
    ((_, ann), _) = (invited("ann"), invited("bo", boss: "ann"))
    producer = signed_in("producer")
    for _ in 0..2 { producer.send(Server.crew.put_at_top(ann)) }
    expect reporting_lines(producer) == ["ann < nobody", "bo < ann", "Producer < ann"]
  })
}

test "two moves at once can't make a circle between them" {
  play(() => {
    ids = [invited("ann").1, invited("bo").1]
    producer = signed_in("producer")
    simulate(only: [], () => {
      replies = tasks.map_index(2, i => producer.post_call(Server.crew.move(ids[i], ids[1 - i])))
      expect replies.map(reply => reply.status()).sorted() == [200, 400]
    })
  })
}
