// One conflict, as it waits for its decider or as they settled it.
import icons { Icon }
import widgets/relative_time { RelativeTime }
import ../../src/conflicts
import ../../src/handovers
import ../../src/inbox
import ../../src/shown { ShownConflict, ShownNote, ShownRuling }
import ./fork { Fork, SettledFork }
import ./handover_list { HandoverList }
import ./layout { Shell }
import ./note_card { BuiltBadge, NoteCard, StatusBadge }
import ./ruling_form { RulingForm }

view ConflictScreen(id: Text) at "/conflicts/{id}" in Shell {
  live conflict = await Server.conflicts.one(id)
  live passed = await Server.handovers.of_conflict(id)
  live invitees = await Server.inbox.awaited_invitees()

  <title>"A conflict on scene {@conflict.slate.number}"</title>
  <div class="stack conflict">
    <a class="back" href="/scenes/{@conflict.scene_id}">
      <Icon name={icons.arrow_left}/>
      "Scene {@conflict.slate.number}: {@conflict.slate.title}"
    </a>
    <hgroup>
      <h1>{headline(@conflict)}</h1>
      <p>
        "Paired by {@conflict.raised_by.name}, "
        <RelativeTime at={@conflict.raised_at} is_past={true}/>
      </p>
    </hgroup>
    <InviteeNotice conflict={@conflict} invitees={@invitees}/>
    if not @conflict.reason.is_blank() { <blockquote>{@conflict.reason}</blockquote> }
    match @conflict.progress {
      :open(route) => {
        <Fork route={route}>
          view first() {
            <Contender note={@conflict.first} letter="A" is_open={true}/>
          }
          view second() {
            <Contender note={@conflict.second} letter="B" is_open={true}/>
          }
        </Fork>
        if @conflict.may_settle { <RulingForm conflict={@conflict}/> }
      }
      :settled(ruling) => {
        <SettledFork decider={ruling.by}>
          view first() {
            <Contender note={@conflict.first} letter="A" is_open={false}/>
          }
          view second() {
            <Contender note={@conflict.second} letter="B" is_open={false}/>
          }
        </SettledFork>
        <RulingSummary ruling={ruling}/>
      }
    }
    if not @passed.is_empty() { <HandoverList handovers={@passed}/> }
  </div>
}

pub fn headline(conflict: ShownConflict) -> Text {
  match conflict.progress {
    :open(_) if conflict.may_settle => "Waiting for you"
    :open(route) => "Waiting for {route.decider.name}"
    :settled(ruling) => match ruling.outcome {
      :picked(note) if note.author.id == ruling.by.id => "{ruling.by.name} picked their own note"
      :picked(note) => "{ruling.by.name} picked {note.author.name}'s note"
      :replaced(_) => "{ruling.by.name} wrote a replacement"
      :both_stand => "{ruling.by.name} ruled that both stand"
      :closed => "{ruling.by.name} closed it, with both notes gone"
    }
  }
}

// Says why a conflict is waiting, if its decider can't sign in yet.
pub view InviteeNotice(conflict: ShownConflict, invitees: List<Text>) {
  if conflict.progress is :open(route) and invitees.has(route.decider.id) {
    <p class="alert warning invitee-notice">
      "{route.decider.name} hasn't accepted their invitation yet."
    </p>
  }
}

view Contender(note: ShownNote, letter: Str, is_open: Bool) {
  live other_conflicts = note.open_conflicts - (if is_open { 1 } else { 0 })

  <NoteCard note={note} heading="Note {letter}">
    <BuiltBadge note={note}/>
    if note.status is :on_hold and @other_conflicts > 0 {
      <span class="badge">
        "Also in {@other_conflicts.with_noun("other conflict", "other conflicts")}"
      </span>
    }
    <StatusBadge status={note.status}/>
  </NoteCard>
}

view RulingSummary(ruling: ShownRuling) {
  <section class="stack ruling">
    if ruling.outcome is :replaced(note) {
      <NoteCard note={note} heading="Replacement"><StatusBadge status={note.status}/></NoteCard>
    }
    if not ruling.remark.is_blank() { <blockquote>{ruling.remark}</blockquote> }
    <p class="muted">"Settled " <RelativeTime at={ruling.at} is_past={true}/></p>
  </section>
}
