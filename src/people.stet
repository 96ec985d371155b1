// What producers do to other people's accounts. They can demote or remove each other.
//
// Nothing here sets a password or an address, since whoever can do that can sign in as anyone, and
// settle their conflicts. People choose their own passwords, by a link that's mailed to them.
import calls
import server/backend { After, Staff, Tx }
import server/members
import server/password_reset
import ../share/roles { Role }
import ./access
import ./account_mail
import ./crew
import ./reporting
import ./rows { Job, Member, UserName }
import ./state { database, State }

// If the role went to whoever came first, a stranger could take over a new server. If no producer
// can sign in, a new ADMIN_EMAIL adds another, who reports to whoever is at the top.
pub fn add_first_producer() {
  members.add_admin_from_env_with(
    "ADMIN_EMAIL",
    "ADMIN_PASSWORD",
    database,
    Role.producer.rank,
    (draft, producer) => {
      if draft.tx.role < Role.producer.rank { panic("this change is the new producer's own") }
      boss = reporting.top(draft.state.crew)
      reporting.add(edit draft.state.crew, producer.id, Member { name: "Producer", job: "", boss })
    },
  )
}

pub data Account { key id: Text, email: Text, is_invited: Bool }

export query list(_: Staff) -> List<Account> {
  database.members().list().items.map(member => {
    Account { id: member.id, email: member.name, is_invited: member.invited }
  })
}

pub data Invitation { name: UserName, job: Job, email: Text, role: Role, boss_id: Text }

// Adds someone to the crew, and mails them a link. Checking the mail settings needs a port, which a
// transaction can't use. So this returns `After`, and `save` is the transaction.
export mutation invite(_: Staff, invitation: Invitation) -> After<Invitation, ()> {
  account_mail.check_can_send()
  After(invitation)
}

Invitation is backend.Change {
  fn save(self, staff: Staff, edit db: State, edit tx: Tx) {
    _ = crew.member(db, @boss_id)
    account = password_reset.invite(edit tx, @email, members.as_staff(staff), database)
    if db.crew.get(account.id) is some(member) {
      fail calls.invalid("{member.name} has already been invited at that address.", field: "email")
    }

    members.set_role(edit tx, account.id, @role.rank, members.as_staff(staff), database)
    reporting.add(edit db.crew, account.id, Member { name: @name, job: @job, boss: @boss_id })
  }
}

export mutation invite_again(_: Staff, id: Text) -> After<Reminder, ()> {
  account_mail.check_can_send()
  After(Reminder { id })
}

data Reminder { id: Text }

Reminder is backend.Change {
  fn save(self, staff: Staff, edit db: State, edit tx: Tx) {
    name = crew.member(db, @id).name
    account = tx.members.get(@id) else fail calls.not_found()
    if not account.invited { fail calls.invalid("{name} has already accepted.") }
    _ = password_reset.invite(edit tx, account.name, members.as_staff(staff), database)
  }
}

// Removes someone who hasn't accepted, which ends their link and frees their address.
export mutation withdraw(staff: Staff, edit db: State, edit tx: Tx, id: Text) {
  name = crew.member(db, id).name

  // Whoever has posted has accepted too, but a proof can't see that in their account.
  if tx.members.get(id)?.invited == false or db.has_posted(id) {
    fail calls.invalid("{name} has already accepted.")
  }

  if not reporting.remove(edit db.crew, id) {
    fail calls.invalid("First move the people who report to {name}.")
  }

  members.withdraw_invitation(edit tx, id, members.as_staff(staff), database)
}

export mutation set_role(staff: Staff, edit _db: State, edit tx: Tx, id: Text, role: Role) {
  access.permit_account_change(staff.id, id, :role)
  members.set_role(edit tx, id, role.rank, members.as_staff(staff), database)
}

// Someone who has left is signed out and can't sign in. They keep their place in the tree, since
// their notes still stand.
export mutation set_left(staff: Staff, edit db: State, edit tx: Tx, id: Text, has_left: Bool) {
  // The crew and the account are told the same thing, about the same person.
  claim if succeeds { db.crew.row(id)?.has_left == has_left }
  claim if succeeds and has_left { members.disable(_, id, _, _) returned _ }
  claim if succeeds and not has_left { members.enable(_, id, _, _) returned _ }
  claim before members.disable(_, account_id, _, _) { account_id == id and has_left }
  claim before members.enable(_, account_id, _, _) { account_id == id and not has_left }

  member = crew.member(db, id)
  access.permit_account_change(staff.id, id, :has_left)
  if has_left and member.boss is none {
    fail calls.invalid("{member.name} is at the top. First put someone else there.")
  }

  if has_left {
    members.disable(edit tx, id, members.as_staff(staff), database)
  } else {
    members.enable(edit tx, id, members.as_staff(staff), database)
  }

  reporting.update(edit db.crew, id, Member { ..member, has_left })
}
