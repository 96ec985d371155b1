// The reporting tree. Everyone can look at it, and a producer can rearrange it.
import avatar { Avatar }
import icons { Icon }
import extra/tree_view
import extra/tree_view/movable
import extra/viewers/trees
import ../../src/account
import ../../src/crew { Colleague }
import ./crew_forms { InviteDialog, ManagePerson, move_under }
import ./layout { Shell }

view CrewScreen(edit person: Text = "") at "/crew" in Shell {
  live me = await Server.account.me()
  live everyone = await Server.crew.chart()
  live may_manage = @me.may.has(:manage_crew)
  live chosen = find(@everyone, @person) else find(@everyone, @me.id)
  live outline = trees.from_records(@everyone, tree_item, colleague => colleague.boss)
  live tree = tree_view.tree(
    @outline,
    selected: @chosen?.id,
    selects_branches: true,
    on.select: @person = value,
  )
  var is_inviting = false

  action drop(id: Text, boss_id: Text?) {
    queue if running

    moved = find(@everyone, id) else return
    if boss_id != moved.boss { await move_under(moved, boss_id) }
  }

  <title>"Crew"</title>
  <header>
    <hgroup>
      <h1>"Who reports to whom"</h1>
      <p>
        "A conflict goes to the lowest person who is at or above both authors."
        if @may_manage { " Drag someone onto their boss to move them." }
      </p>
    </hgroup>
    if @may_manage {
      <button class="primary" on.click={@is_inviting = true}>
        <Icon name={icons.user_plus}/>
        "Invite someone"
      </button>
    }
  </header>
  <div class="with-aside">
    <div class="card crew-tree">
      if @may_manage {
        <movable.Movable
          tree={@tree}
          label="Crew"
          into_leaves
          on.move={drop(value.id, value.parent)}
        >
          view text(row) { <TreeName row={row}/> }
        </movable.Movable>
      } else {
        <tree_view.Rows tree={@tree} label="Crew">
          view row(it) {
            <tree_view.TreeRow tree={@tree} row={it}><TreeName row={it}/></tree_view.TreeRow>
          }
        </tree_view.Rows>
      }
    </div>
    if @chosen is some(chosen) {
      <aside class="card stack" key={chosen.id}>
        <PersonSummary person={chosen} everyone={@everyone}/>
        if @may_manage {
          <ManagePerson person={chosen} everyone={@everyone} is_me={chosen.id == @me.id}/>
        }
      </aside>
    }
  </div>
  if @is_inviting {
    <InviteDialog
      everyone={@everyone}
      boss_id={@chosen?.id else ""}
      on.close={@is_inviting = false}
    />
  }
}

fn find(everyone: [Colleague], id: Str) -> Colleague? { everyone.first_where(it => it.id == id) }

fn tree_item(person: Colleague) -> trees.Item {
  detail = if person.has_left { "Has left" } else { job_or_role(person) }
  trees.Item { id: person.id, label: person.card.name, detail, starts_open: true }
}

fn job_or_role(person: Colleague) -> Text {
  if person.card.job.is_blank() { person.role.label } else { person.card.job }
}

view TreeName(row: tree_view.Row) {
  <Avatar name={row.label} aria-hidden="true"/>
  <tree_view.Label row={row}/>
}

view PersonSummary(person: Colleague, everyone: List<Colleague>) {
  live boss = find(everyone, person.boss else "")
  live team = everyone.filter(it => it.boss == person.id).map(it => copy it.card.name)

  <div class="person">
    <Avatar name={person.card.name}/>
    <hgroup><h2>{person.card.name}</h2><p>{job_or_role(person)}</p></hgroup>
    if person.has_left { <span class="badge">"Has left"</span> }
  </div>
  <dl class="facts">
    <dt>"Role"</dt>
    <dd>{person.role.label}</dd>
    <dt>"Reports to"</dt>
    <dd>{@boss?.card.name else "Nobody, being at the top"}</dd>
    if not @team.is_empty() {
      <dt>"Team"</dt>
      <dd>{@team.join(", ")}</dd>
    }
  </dl>
}
