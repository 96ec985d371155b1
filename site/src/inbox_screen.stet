// The conflicts of every scene, starting with those that this person has to settle.
import locale
import widgets/relative_time { RelativeTime }
import widgets/tabs
import ../../src/inbox { Inbox }
import ../../src/shown { ShownConflict, ShownNote }
import ./conflict_screen { InviteeNotice, headline }
import ./layout { Shell }
import ./note_card { words }

table Pile | label: Str | when_empty: Str {
  mine     | "For you"  | "Nothing is waiting for you."
  open     | "All open" | "No notes disagree right now."
  settled  | "Settled"  | "No conflict has been settled yet."
}

fn in_pile(everything: Inbox, pile: Pile) -> List<ShownConflict> {
  match pile {
    :mine => everything.open.filter(conflict => conflict.may_settle)
    :open => everything.open
    :settled => everything.settled
  }
}

view InboxScreen(edit show: Pile? = none) at "/conflicts" in Shell {
  live everything = await Server.inbox.all()
  live invitees = await Server.inbox.awaited_invitees()
  live usual: Pile = if in_pile(@everything, :mine).is_empty() { :open } else { :mine }
  live pile = @show else @usual
  live listed = in_pile(@everything, @pile)

  <title>"Conflicts"</title>
  <h1>"Conflicts"</h1>
  <tabs.Tabs
    id="piles"
    aria-label="Conflicts"
    items={Pile.all}
    selected={@pile}
    on.select={@show = value}
  >
    view label(tab) {
      if tab is :settled { {tab.label} } else { "{tab.label} ({in_pile(@everything, tab).size})" }
    }
  </tabs.Tabs>
  <tabs.Panel id="piles" class="stack">
    if @listed.is_empty() { <p class="empty">{@pile.when_empty}</p> }
    for conflict in @listed { <ConflictCard conflict={conflict} invitees={@invitees}/> }
    if @pile is :settled and not @listed.is_empty() {
      <p class="muted">"These are the latest rulings. Each scene's board has all of its own."</p>
    }
  </tabs.Panel>
}

view ConflictCard(conflict: ShownConflict, invitees: List<Text>) {
  <a class="card conflict-card" class.mine={conflict.may_settle} href="/conflicts/{conflict.id}">
    <div class="row">
      <span class="scene-tag">{conflict.slate.number}</span>
      <h2>{conflict.slate.title}</h2>
      <span class="badge end" class.primary={conflict.may_settle}>{headline(conflict)}</span>
    </div>
    <InviteeNotice conflict={conflict} invitees={invitees}/>
    <div class="versus">
      <Excerpt note={conflict.first}/>
      <Excerpt note={conflict.second}/>
    </div>
    <small class="muted">
      if conflict.progress is :settled(ruling) {
        "Settled "
        <RelativeTime at={ruling.at} is_past={true}/>
      } else {
        "Paired by {conflict.raised_by.name}, "
        <RelativeTime at={conflict.raised_at} is_past={true}/>
        if conflict.slate.shoots_on is some(day) { " · Shooting day {locale.date(day)}" }
      }
    </small>
  </a>
}

view Excerpt(note: ShownNote) {
  <div class="note note-{note.status.name}">
    <p class="words" class.gone={note.text is none}>{words(note)}</p>
    <small class="muted">
      {note.author.name}
      if note.now_on is some(scene) {
        " · " <strong class="moved">"Now on scene {scene.number}"</strong>
      }
    </small>
  </div>
}
