// The first screen, which lists the scenes and what each is waiting for.
import icons { Icon }
import locale
import time
import extra/data_table { Query }
import widgets/tabs
import ../../src/account
import ../../src/inbox
import ../../src/schedule { SceneRow, Schedule }
import ./layout { Shell }
import ./ready_badge { ReadyBadge }
import ./scene_forms { NewSceneDialog }

const usual_page_size = Query {}.page_size

table Period | label: Str  | when_empty: Str {
  coming     | "Coming up" | "No scenes are coming up."
  past       | "Past days" | "No shooting day has passed yet."
}

fn scenes_in(everything: Schedule, period: Period) -> List<SceneRow> {
  everything.scenes.filter(scene => {
    (scene.shoots_on is some(day) and day < everything.today) == (period is :past)
  })
}

view ScenesScreen(edit period: Period = :coming) at "/" in Shell {
  live me = await Server.account.me()
  live waiting = await Server.inbox.waiting_for_me()
  live everything = await Server.schedule.all()
  var is_adding = false
  var search = ""

  <title>"Scenes"</title>
  <header>
    <hgroup><h1>"Scenes"</h1><p>"{locale.date(@everything.today, :full)}, in Budapest"</p></hgroup>
    if @me.may.has(:edit_scenes) {
      <button class="primary" on.click={@is_adding = true}>
        <Icon name={icons.plus}/>
        "Add a scene"
      </button>
    }
  </header>
  if @waiting > 0 {
    <a class="conflict-link mine" href="/conflicts">
      <Icon name={icons.gavel}/>
      <div>
        <strong>"{@waiting.with_noun("conflict is", "conflicts are")} waiting for you"</strong>
      </div>
      <Icon name={icons.chevron_right}/>
    </a>
  }
  if @everything.scenes.is_empty() {
    <div class="empty">
      <Icon name={icons.clapperboard}/>
      <h2>"No scenes yet"</h2>
      <p>"A department head or a producer adds them, and notes are then posted on each."</p>
      if @me.may.has(:manage_crew) { <a class="button" href="/crew">"Invite the crew"</a> }
    </div>
  } else {
    <tabs.Tabs
      id="periods"
      aria-label="Scenes"
      items={Period.all}
      selected={@period}
      on.select={@period = value}
    >
      view label(tab) { "{tab.label} ({scenes_in(@everything, tab).size})" }
    </tabs.Tabs>
    <tabs.Panel id="periods">
      <SceneTable key={@period} everything={@everything} period={@period} search={edit @search}/>
    </tabs.Panel>
  }
  if @is_adding { <NewSceneDialog on.close={@is_adding = false}/> }
}

// Each tab starts in its own order and on its first page, and only the search carries over.
view SceneTable(everything: Schedule, period: Period, edit search: Text) {
  var query = Query {}
  live columns = [
    data_table.column("number", "Scene", cell_class: "wrap", also_shows: ["title"]),
    data_table.column("shoots_on", "Shooting day", searchable: false),
    data_table.column("to_build", "To build", searchable: false),
    data_table.column("built", "Built", searchable: false),
    data_table.column("on_hold", "On hold", searchable: false),
    data_table.column("to_take_down", "To take down", searchable: false),
    data_table.column("waiting_for", "Waiting for", cell_class: "wrap"),
  ]
  live table = data_table.table(
    scenes_in(everything, period),
    scene => scene.id,
    @columns,
    Query { ..@query, search: @search },
    default_sort: if period is :past { "-shoots_on" } else { "shoots_on" },
    on.query: (@query, @search) = (value, value.search),
  )

  // This table is never drawn. It counts the matches just as the other tab would find them.
  live other: Period = if period is :past { :coming } else { :past }
  live other_table = data_table.table(
    scenes_in(everything, @other),
    scene => scene.id,
    @columns,
    Query { search: @search },
  )
  live is_searching = not @table.shown_query.search_words().is_empty()

  <div class="stack scene-table">
    <div>
      <data_table.Search table={@table} label="Find a scene"/>
      <div class="elsewhere" role="status">
        if @is_searching and @other_table.total is some(count) and count > 0 {
          <p>"{count.with_noun("scene matches", "scenes match")} under “{@other.label}”."</p>
        }
      </div>
    </div>
    <data_table.Table table={@table} label="Scenes" empty={period.when_empty}>
      view cell(scene, field) {
        match field {
          "number" => <SceneLink scene={scene}/>
          "shoots_on" => <ShootingDay day={scene.shoots_on} today={everything.today}/>
          "on_hold" if scene.on_hold > 0 => <span class="badge warning">"{scene.on_hold}"</span>
          "to_take_down" if scene.to_take_down > 0 => {
            <span class="badge danger">"{scene.to_take_down}"</span>
          }
          else => "{@table.cell_text(scene, field)}"
        }
      }
    </data_table.Table>
    if everything.scenes.size > usual_page_size { <data_table.Footer table={@table}/> }
  </div>
}

view SceneLink(scene: SceneRow) {
  <a class="row-link scene-link" href="/scenes/{scene.id}">
    <span class="scene-tag">{scene.number}</span>
    <span>{scene.title}</span>
    if scene.is_ready { <ReadyBadge/> }
  </a>
}

view ShootingDay(day: time.Date?, today: time.Date) {
  match day {
    none => <span class="muted">"Not set"</span>
    some(date) if date == today => <span class="badge primary">"Today"</span>
    some(date) if today.plus_days(1) == date => <span class="badge primary">"Tomorrow"</span>
    some(date) => "{locale.date(date)}"
  }
}
