// What a producer uses to change the crew.
import editing { Draft }
import widgets/dialog
import widgets/toasts
import ../../share/roles { Role }
import ../../src/crew { Colleague }
import ../../src/people
import ./layout { Field }

// With no boss, this puts them at the top.
pub fn move_under(person: Colleague, boss_id: Text?) {
  if boss_id is some(id) {
    await Server.crew.move(person.id, id)
  } else {
    detail = "Whoever is at the top now will report to them."
    question = "Put {person.card.name} at the top?"
    if not await dialog.confirm(question, detail: detail, accept: "Put at the top") { return }
    await Server.crew.put_at_top(person.id)
  }

  toasts.show("{person.card.name} has been moved. Open conflicts follow the new tree.")
}

pub view InviteDialog(everyone: List<Colleague>, boss_id: Text, on.close) {
  <dialog.Dialog aria-label="Invitation" on.close={on.close()}>
    // allow(unchecked-edit): This adds someone, and only suggests the selected person as their boss.
    <form
      on.submit={
        await Server.people.invite(form)
        toasts.show("The invitation is on its way.", kind: :success)
        on.close()
      }
    >
      <h2>"Invite someone"</h2>
      <Field label="Their name" name="name" required autocomplete="off" autofocus/>
      <Field label="Their email" name="email" type="email" required autocomplete="off"/>
      <Field label="Their job" name="job" placeholder="Gaffer" autocomplete="off"/>
      <label>
        "Their role"
        <select name="role" aria-label="Their role"><RoleOptions/></select>
        <small>"Artists pair notes, and everyone else posts them. Heads also add scenes."</small>
      </label>
      <label>
        "They report to"
        <select name="boss_id" value={boss_id}>
          for person in everyone if not person.has_left {
            <option value={person.id}>{name_and_job(person)}</option>
          }
        </select>
      </label>
      <footer>
        <button type="button" on.click={on.close()}>"Cancel"</button>
        <button class="primary">"Send invitation"</button>
      </footer>
    </form>
  </dialog.Dialog>
}

// Two people on a crew can have the same name.
fn name_and_job(person: Colleague) -> Text {
  if person.card.job.is_blank() {
    person.card.name
  } else {
    "{person.card.name}, {person.card.job}"
  }
}

view RoleOptions() {
  for role in Role.all key role { <option value={role}>{role.label}</option> }
}

pub view ManagePerson(person: Colleague, everyone: List<Colleague>, is_me: Bool) {
  live accounts = Server.people.list()
  live account = (@accounts else []).first_where(it => it.id == person.id)

  <CardForm person={person}/>
  if person.boss is not none { <MoveForm person={person} everyone={everyone}/> }
  if not is_me { <RoleForm person={person}/> }
  if @account is some(account) {
    <p class="muted">
      {account.email}
      if account.is_invited { " hasn't accepted the invitation yet." }
    </p>
    if not is_me {
      <AccountButtons person={person} is_invited={account.is_invited}/>
    }
  }
}

view CardForm(person: Colleague) {
  var draft = Draft.of(person.card)

  <form
    class="card-form"
    edits={edit @draft}
    key={person.id}
    on.submit={await Server.crew.edit_card(person.id, form)}
  >
    <Field label="Name" value={edit @draft.name} required/>
    <Field label="Job" value={edit @draft.job}/>
    <button>"Save"</button>
  </form>
}

// This and RoleForm start blank, so that a screen that's out of date can't undo another's change.
view MoveForm(person: Colleague, everyone: List<Colleague>) {
  fn move(boss_id: Text) {
    await move_under(person, if boss_id == "top" { none } else { boss_id })
  }

  <form
    class="one-field"
    on.submit={
      await move(form)
      form.reset()
    }
  >
    <label>
      "New boss"
      <select name="boss_id" required>
        <option value="">"Choose…"</option>
        for other in everyone if other.id != person.id {
          <option value={other.id}>{name_and_job(other)}</option>
        }
        <option value="top">"Nobody (put at the top)"</option>
      </select>
    </label>
    <button>"Move"</button>
  </form>
}

view RoleForm(person: Colleague) {
  <form
    class="one-field"
    on.submit={
      await Server.people.set_role(person.id, form)
      form.reset()
    }
  >
    <label>
      "New role"
      <select name="role" required><option value="">"Choose…"</option><RoleOptions/></select>
    </label>
    <button>"Change role"</button>
  </form>
}

view AccountButtons(person: Colleague, is_invited: Bool) {
  fn mark_as_left() {
    question = "Has {person.card.name} left the film?"
    detail =
      "They'll be signed out. Their notes stay, and their conflicts go to the next person up."
    if await dialog.confirm(
      question,
      detail: detail,
      accept: "They've left",
      is_destructive: true,
    ) {
      await Server.people.set_left(person.id, true)
    }
  }

  <div class="row">
    if person.has_left {
      <button on.click={await Server.people.set_left(person.id, false)}>"Bring back"</button>
    } else if is_invited {
      <button
        on.click={
          await Server.people.invite_again(person.id)
          toasts.show("A new link is on its way.", kind: :success)
        }
      >
        "Invite again"
      </button>
      <button on.click={await Server.people.withdraw(person.id)}>"Withdraw invitation"</button>
    } else {
      <button on.click={await mark_as_left()}>"Mark as left"</button>
    }
  </div>
}
