import test_tabs
import server/scenarios { TestClient, anonymous, checkpoint, kill, start, wait }
import ./account { address_of, mailed_code, signed_in }
import ./film { on_set }
import ./main { play }
import ./reset

with scenarios

// Returns someone whom the first producer has invited, and their account's id.
pub fn invited(
  name: Str,
  role: Role = :artist,
  boss: Str = "producer",
  job: Str = "",
) -> (TestClient, Text) {
  (producer, since) = (signed_in("producer"), checkpoint())
  producer.send(Server.people.invite(invitation(producer, name, role, boss, job)))
  anonymous().send(Server.reset.set_password(mailed_code(name, since), "a-password"))
  (signed_in(name), id_of(producer, name))
}

pub fn invitation(
  producer: TestClient,
  name: Str,
  role: Role = :artist,
  boss: Str = "producer",
  job: Str = "",
) -> Invitation {
  Invitation { name, job, email: address_of(name), role, boss_id: id_of(producer, boss) }
}

pub fn id_of(producer: TestClient, name: Str) -> Text {
  accounts = producer.send(Server.people.list())
  copy (accounts.first_where(it => it.email == address_of(name)) else panic("not listed")).id
}

test "a producer invites another, demotes them, and says that they've left" {
  play(() => {
    ((ann, ann_id), producer) = (invited("ann", :producer), signed_in("producer"))
    expect ann.send(Server.people.list()).size == 2
    producer.send(Server.people.set_role(ann_id, :head))
    expect ann.send(Server.people.list()) fails e and e.kind is :forbidden
    producer.send(Server.people.set_left(ann_id, true))
    expect ann.send(Server.crew.chart()) fails e and e.kind is :signed_out
    producer.send(Server.people.set_left(ann_id, false))
    expect signed_in("ann").send(Server.crew.chart()).all(it => not it.has_left)
  })
}

test "a department head can't invite or remove anyone" {
  play(() => {
    ((ann, _), (_, bo_id)) = (invited("ann", :head), invited("bo"))
    inviting = Server.people.invite(invitation(signed_in("producer"), "cy"))
    expect ann.send(inviting) fails e and e.kind is :forbidden
    expect ann.send(Server.people.set_left(bo_id, true)) fails e and e.kind is :forbidden
  })
}

test "a producer can remove another once they aren't at the top, but not themselves" {
  play(() => {
    ((ann, ann_id), first) = (invited("ann", :producer), signed_in("producer"))
    removing_first = Server.people.set_left(id_of(ann, "producer"), true)
    expect ann.send(removing_first) fails e
      and e.message == "Producer is at the top. First put someone else there."
    ann.send(Server.crew.put_at_top(ann_id))
    ann.send(removing_first)
    expect first.send(Server.people.list()) fails e and e.kind is :signed_out
    expect ann.send(Server.people.set_left(ann_id, true)) fails e
      and e.kind is :forbidden
      and e.message == "Only another producer can say that you've left."
    expect ann.send(Server.people.set_role(ann_id, :artist)) fails e
      and e.kind is :forbidden
      and e.message == "Only another producer can change your role."
  })
}

test "an invitation isn't withdrawn while someone reports to the invitee" {
  play(() => {
    producer = signed_in("producer")
    producer.send(Server.people.invite(invitation(producer, "ann")))
    producer.send(Server.people.invite(invitation(producer, "bo", boss: "ann")))
    withdrawing_ann = Server.people.withdraw(id_of(producer, "ann"))
    expect producer.send(withdrawing_ann) fails e
      and e.message == "First move the people who report to ann."

    // Inviting Ann again, under her own report, mustn't make a circle.
    expect producer.send(Server.people.invite(invitation(producer, "ann", boss: "bo"))) fails e
      and e.message == "ann has already been invited at that address."
    producer.send(Server.people.withdraw(id_of(producer, "bo")))
    producer.send(withdrawing_ann)
    expect producer.send(Server.crew.chart()).size == 1
  })
}

test "an invitation that has expired can be sent again" with test_tabs {
  play(() => {
    (producer, first_mail) = (signed_in("producer"), checkpoint())
    producer.send(Server.people.invite(invitation(producer, "ann")))
    old_code = mailed_code("ann", first_mail)
    wait(200h)
    expect anonymous().send(Server.reset.set_password(old_code, "a-password")) fails _

    (office, second_mail) = (signed_in("producer"), checkpoint())
    office.open_tab("/crew?person={id_of(office, "ann")}").click("Invite again")
    anonymous().send(Server.reset.set_password(mailed_code("ann", second_mail), "a-password"))
    expect office.send(Server.people.invite_again(id_of(office, "ann"))) fails e
      and e.message == "ann has already accepted."
  })
}

test "someone who has accepted stays on the crew list, with their notes" {
  on_set(film => {
    _ = film.pair(film.post(film.bence, "Fog"), film.post(film.greta, "Noon"))
    expect film.producer.send(Server.people.withdraw(film.id_of("Bence"))) fails e
      and e.message == "Bence has already accepted."
    expect film.producer.send(Server.people.withdraw(film.id_of("Anna"))) fails e
      and e.kind is :invalid
    expect film.deciders() == ["Ilona"] and film.producer.send(Server.crew.chart()).size == 6
  })
}

test "a producer who is too late to withdraw an invitation is told so, whoever the person is" {
  on_set(film => {
    name = each("Ilona", "Greta", "Anna", "Producer")
    expect film.producer.send(Server.people.withdraw(film.id_of(name))) fails e
      and e.message == "{name} has already accepted."
  })
}

test "someone who has left can't get back in by an invitation, a link or a restart" {
  play(() => {
    (producer, since) = (signed_in("producer"), checkpoint())
    producer.send(Server.people.invite(invitation(producer, "ann")))
    (ann_id, code) = (id_of(producer, "ann"), mailed_code("ann", since))
    choosing = Server.reset.set_password(code, "a-password")
    if each(true, false) { anonymous().send(choosing) }
    producer.send(Server.people.set_left(ann_id, true))

    expect producer.send(Server.people.invite(invitation(producer, "ann"))) fails e
      and e.kind is :invalid
    expect producer.send(Server.people.invite_again(ann_id)) fails e and e.kind is :invalid
    expect anonymous().send(choosing) fails e and e.kind is :invalid
    kill()
    start(["ADMIN_EMAIL=ann@example.com"])
    expect anonymous().send(Server.account.sign_in("ann@example.com", "a-password")) fails _
    expect producer.send(Server.crew.chart()).map(it => it.has_left) == [true, false]
  })
}

test "a new ADMIN_EMAIL adds a producer under the top, with an account to match" {
  play(() => {
    (_, ann_id) = invited("ann")
    signed_in("producer").send(Server.crew.put_at_top(ann_id))
    kill()
    start(["ADMIN_EMAIL=bo@example.com"])
    bo = signed_in("bo")
    expect bo.send(Server.crew.chart()).map(it => it.boss) == [none, some(ann_id), some(ann_id)]
  })
}
