// The producer's list of accounts. For anyone else the query is refused, and they get the error
// page.
import ../../src/crew
import ../../src/people
import ../../share/roles { Role }
import ./layout { Field, Shell }

view PeopleScreen() at "/people" in Shell {
  live everyone = await Server.crew.chart()

  <title>"People"</title>
  <h1>"People"</h1>
  <ul class="list">
    for person in @everyone { <li>"{person.card.name}, {person.role.label}"</li> }
  </ul>
  <h2>"Invite someone"</h2>
  <form
    class="card"
    on.submit={
      await Server.people.invite(form)
      form.reset()
    }
  >
    <Field label="Their name" name="name" required autocomplete="off"/>
    <Field label="Their job" name="job" autocomplete="off"/>
    <Field label="Their email" name="email" type="email" required autocomplete="off"/>
    <label>
      "Their role"
      <select name="role">
        for role in Role.all key role {
          <option value={role}>{role.name}</option>
        }
      </select>
    </label>
    <label>
      "They report to"
      <select name="boss_id">
        for person in @everyone { <option value={person.id}>{person.card.name}</option> }
      </select>
    </label>
    <button class="primary">"Invite"</button>
  </form>
}
