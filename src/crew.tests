import tasks
import test_tabs { css }
import server/scenarios { TestClient }
import ./account { signed_in }
import ./main { play }
import ./people { invited }

with scenarios

// Gives a line such as "ann < Producer" for each person.
fn reporting_lines(client: TestClient) -> List<Text> {
  everyone = client.send(Server.crew.chart())
  everyone.map(person => {
    boss = everyone.first_where(it => person.boss == it.id)
    "{person.card.name} < {boss?.card.name else "nobody"}"
  })
}

test "nobody can be moved under themselves or their own team" {
  play(() => {
    ((_, ann), (_, bo)) = (invited("ann"), invited("bo", boss: "ann"))
    ((_, cy), producer) = (invited("cy", boss: "bo"), signed_in("producer"))
    expect producer.send(Server.crew.move(ann, ann)) fails e
      and e.message == "Nobody can report to themselves."
    expect producer.send(Server.crew.move(ann, cy)) fails e
      and e.message == "cy is below ann, so can't be above them too."
    producer.send(Server.crew.move(cy, ann))
    producer.send(Server.crew.move(bo, cy))
    expect reporting_lines(producer)
      == ["ann < Producer", "bo < cy", "cy < ann", "Producer < nobody"]
  })
}

test "someone who is put at the top keeps their team, and the old top reports to them" {
  play(() => {
    ((_, ann), _) = (invited("ann"), invited("bo", boss: "ann"))
    producer = signed_in("producer")
    for _ in 0..2 { producer.send(Server.crew.put_at_top(ann)) }
    expect reporting_lines(producer) == ["ann < nobody", "bo < ann", "Producer < ann"]
  })
}

// Each generated number is a run with another order of the tasks.
test "two moves at once can't make a circle between them" (_order: u32) {
  set_time_limit(2m)
  play(() => {
    ids = [invited("ann").1, invited("bo").1]
    producer = signed_in("producer")
    simulate(only: [], () => {
      replies = tasks.map_index(2, i => producer.post_call(Server.crew.move(ids[i], ids[1 - i])))
      expect replies.map(reply => reply.status()).sorted() == [200, 400]
    })
  })
}

// ## Through the page

fn row(name: Str) -> Text { css("[role=treeitem] .tree-label", text: name) }

test "a producer invites someone, and changes their name, role and boss" with test_tabs {
  play(() => {
    _ = invited("ann", :head)
    tab = signed_in("producer").open_tab("/crew")
    tab.click(row("ann"))
    tab.click("Invite someone")
    tab.type("Their name", "bo")
    tab.type("Their email", "bo@example.com")
    tab.click("Send invitation")
    expect tab.texts(css(".facts dd")) == ["Department head", "Producer", "bo"]

    tab.click(row("bo"))
    expect tab.is_visible("bo@example.com hasn't accepted the invitation yet.")
    tab.type("Name", "Bo Kovács")
    tab.type("Job", "Gaffer")
    tab.click("Save")
    tab.type("New role", "Assistant")
    tab.click("Change role")
    tab.type("New boss", "Producer")
    tab.click("Move")
    expect tab.texts(css(".person hgroup *")) == ["Bo Kovács", "Gaffer"]
    expect tab.texts(css(".facts dd")) == ["Assistant", "Producer"]

    tab.click("Withdraw invitation")
    expect tab.texts(css(".tree-label")) == ["Producer", "ann"]
  })
}

test "a producer moves people in the tree itself, and is asked before changing the top"
    with test_tabs {
  play(() => {
    _ = (invited("ann"), invited("bo"))
    producer = signed_in("producer")
    tab = producer.open_tab("/crew")
    tab.drag(row("bo"), row("ann"))
    expect reporting_lines(producer) == ["ann < Producer", "bo < ann", "Producer < nobody"]

    tab.click(row("ann"))
    tab.press("alt+shift+arrowleft")
    expect tab.is_visible("Put ann at the top?")
    tab.click("Put at the top")
    expect reporting_lines(producer) == ["ann < nobody", "bo < ann", "Producer < ann"]
  })
}

test "a producer marks someone as left, and brings them back" with test_tabs {
  play(() => {
    (_, ann_id) = invited("ann")
    tab = signed_in("producer").open_tab("/crew?person={ann_id}")
    tab.click("Mark as left")
    tab.click("They've left")
    expect tab.texts(css(".person .badge")) == ["Has left"]
    tab.click("Bring back")
    expect tab.count(css(".person .badge")) == 0
  })
}

test "anyone else sees the tree, and can't change it" with test_tabs {
  play(() => {
    ((ann, ann_id), (_, bo_id)) = (invited("ann", :head), invited("bo", boss: "ann"))
    tab = ann.open_tab("/crew")
    expect tab.texts(css(".tree-label")) == ["Producer", "ann", "bo"]
    expect tab.attribute(css("[role=treeitem]", showing: "bo"), "aria-level") == "3"
    expect tab.count(css("main form")) == 0 and not tab.is_visible("Invite someone")
    expect ann.send(Server.crew.put_at_top(ann_id)) fails e and e.kind is :forbidden
    expect ann.send(Server.crew.move(bo_id, ann_id)) fails e and e.kind is :forbidden
  })
}
