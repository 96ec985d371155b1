@import "stet/look";

/* Amber means "on hold" and green means "stands", so the app's own color is neither. */
@palette { color: #4f46c8; gray: neutral }

:root {
  --radius: 8px;
  /* The stripes of a clapperboard's sticks. */
  --sticks: repeating-linear-gradient(120deg, #17171c 0 14px, #f4f2ec 14px 28px);
}

/* The frame */
:is(.note, .slate, .pairing-bar, .entrance > aside, .conflict, .standing, .on-hold) p { margin: 0 }
:is(.slate, .pairing-bar) button { background: #ffffff24 }
.me { display: flex; align-items: center; gap: .5rem; color: inherit; text-decoration: none }
/* Names and titles can be long, and wrap wherever they're shown, even in a badge. */
.note, .conflict, .conflict-card, .conflict-link, .person, .facts dd, .confirm { overflow-wrap: anywhere }
:is(.note, .conflict-card) .badge { white-space: normal; max-width: 100% }
.note, .conflict-card { grid-template-columns: minmax(0, 1fr) }
.account { max-width: 26rem }
/* On the right, a toast would cover the buttons of a side panel. */
@media (min-width: 60rem) { .toasts { --toasts-inset: auto auto 1rem 1rem } }

.with-aside { display: grid; grid-template-columns: minmax(0, 1fr) 24rem; gap: 2rem; align-items: start }
@media (max-width: 60rem) { .with-aside { grid-template-columns: minmax(0, 1fr) } }

/* The list of scenes */
.scene-table > :first-child { display: grid; max-width: 24rem }
.elsewhere p { margin: .5rem 0 0 }
.scene-link { display: flex; align-items: center; gap: .75rem; padding-block: .25rem; font-weight: 600 }
.scene-link :is(.scene-tag, .ready) { flex: none }

/* A scene's board */
.slate {
  display: flex; flex-wrap: wrap; align-items: center; gap: .75rem 1.5rem;
  padding: 2.25rem 1.5rem 1.25rem; border-radius: calc(var(--radius) * 1.5); color: var(--foreground);
  background: var(--sticks) top / 100% 1rem no-repeat, #24242c;
}
.slate hgroup { flex: 1 1 12rem; min-width: 0; overflow-wrap: anywhere }
.slate .ready { padding: .25rem .75rem; font-size: 1rem }
.slate-number { display: grid; padding-inline-end: 1.5rem; border-inline-end: 1px solid #ffffff40; font-size: 2.25rem; font-weight: 700; line-height: 1 }
.slate-number small { font-size: .7rem; letter-spacing: .12em; text-transform: uppercase }
.post { display: grid; grid-template-columns: minmax(0, 1fr) auto; gap: .75rem; margin-bottom: .5rem }
.post textarea { width: 100%; min-height: 3.5rem }
.post > button { align-self: end }
@media (max-width: 40rem) { .post { grid-template-columns: minmax(0, 1fr) } }

.board-aside { display: grid; grid-template-columns: minmax(0, 1fr); gap: 1.75rem }
.standing, .to-take-down, .on-hold, .rulings, .board-aside details > .stack { --gap: .625rem }
.board-aside .words { font-size: 1rem }
.conflict-link {
  display: flex; align-items: center; gap: .75rem; padding: .625rem .75rem; color: inherit; text-decoration: none;
  border: 1px solid var(--border); border-radius: var(--radius); background: var(--card);
}
.conflict-link > div { display: grid; flex: 1; min-width: 0 }
.conflict-link small, .conflict-link svg { flex: none; color: var(--muted-foreground) }
.conflict-link:hover { background: var(--muted) }
.conflict-link.mine { border-color: var(--primary); background: var(--selected) }

/* Pairing */
.standing .note:has([aria-pressed=true]), .on-hold .note:has([aria-pressed=true]) { outline: 2px solid var(--primary) }
.pairing-bar {
  position: sticky; bottom: 1rem; display: flex; align-items: center; gap: 1rem; padding: .75rem 1rem;
  border-radius: var(--radius); color: var(--foreground); background: #24242c; box-shadow: 0 6px 24px #0005;
}
.pairing-bar p { flex: 1; min-width: 0; max-width: none; overflow: hidden; text-overflow: ellipsis; white-space: nowrap }
/* On a phone, the bar has to clear the navigation at the bottom. */
@media (max-width: 48rem) { .pairing-bar { bottom: 4.25rem } }
.pair-dialog { width: 48rem }
.pair-dialog form { max-width: none }

/* A note, whose edge has the color of its status */
.note {
  display: grid; gap: .625rem; align-content: space-between; padding: .875rem 1rem; background: var(--card);
  border: 1px solid var(--border); border-inline-start: 4px solid var(--edge, var(--input)); border-radius: var(--radius);
}
.note-stands { --edge: var(--success) }
.note-on_hold { --edge: #e19b16; background: color-mix(in srgb, var(--warning-soft) 55%, var(--card)) }
.note h3, .decider small { font-size: .7rem; font-weight: 700; letter-spacing: .08em; text-transform: uppercase; color: var(--muted-foreground) }
.note .words { max-width: none; font-size: 1.05rem; white-space: pre-wrap }
.note-overruled .words, .note-withdrawn .words { color: var(--muted-foreground); text-decoration: line-through }
.note .words.gone { font-style: italic; text-decoration: none }
.note > footer { display: flex; flex-wrap: wrap; align-items: center; gap: .25rem .75rem; font-size: .8125rem; color: var(--muted-foreground) }
.note > footer > .row:empty { display: none }
.built { display: inline-flex; align-items: center; gap: .375rem; padding-inline: .25rem; font-size: inherit; color: var(--foreground) }
.built input { margin: 0; align-self: center }
.note .badge svg { flex: none }
/* An open form takes a line of its own, below the note's buttons. */
.note > footer > .row:has(.label-form) { flex: 1 1 100%; justify-content: end }
.label-form { order: 1; flex: 1 1 100%; gap: .5rem; min-width: 0; max-width: none }
.note a.badge { text-decoration: none }
.note a.moved { font-weight: 600 }
.author { display: inline-flex; flex-wrap: wrap; align-items: center; gap: .125rem .375rem }
.author strong { color: var(--foreground); font-weight: 600 }
.author .avatar { width: 1.5rem; height: 1.5rem; font-size: .625rem }

/* Moving a note. A long one is cut short, so that the scenes stay in sight. */
.move-dialog blockquote { display: -webkit-box; overflow: hidden; -webkit-box-orient: vertical; -webkit-line-clamp: 3; margin: 0 }
.move-dialog { overflow-wrap: anywhere }
.move-dialog input { width: 100% }
.move-dialog [role=listbox] { max-height: 13rem; overflow-y: auto }
.move-dialog [role=option] { padding-block: .375rem; white-space: normal }

/* A take-down */
.to-take-down { margin-bottom: .75rem }
.to-take-down .take-down { --edge: var(--destructive) }
/* A dialog is centered by its margins. */
.take-down > :not(dialog) { margin: 0 }
.take-down .work { display: flex; flex-wrap: wrap; align-items: baseline; gap: .125rem .75rem; max-width: none; font-size: 1.05rem }
.take-down .work span, .take-down .closing { font-size: .8125rem }
.take-down .words { font-size: 1rem; color: var(--muted-foreground); text-decoration: line-through }
.keep-dialog .answers label { flex-basis: 100%; min-width: 0 }

/* The list of conflicts */
.shell nav .badge { background: var(--primary); color: var(--primary-foreground) }
.conflict-card { display: grid; gap: .75rem; color: inherit; text-decoration: none }
.conflict-card:hover { border-color: var(--input) }
.conflict-card.mine { border-color: var(--primary) }
.conflict-card .words { display: -webkit-box; overflow: hidden; -webkit-box-orient: vertical; -webkit-line-clamp: 3; font-size: 1rem }
.versus { display: grid; grid-template-columns: repeat(auto-fit, minmax(15rem, 1fr)); gap: .5rem .75rem }
.versus .note { gap: .25rem; padding: .625rem .875rem }
.scene-tag {
  display: inline-block; min-width: 2.75rem; padding: .45rem .5rem .1rem; border-radius: 4px; text-align: center; font-weight: 700;
  color: #f4f2ec; background: repeating-linear-gradient(120deg, #17171c 0 5px, #f4f2ec 5px 10px) top / 100% 5px no-repeat, #33333d;
}

/* One conflict */
.conflict { --gap: 1.25rem; width: 100%; max-width: 54rem; margin-inline: auto }
.back { display: inline-flex; align-items: center; gap: .375rem; text-decoration: none }
.conflict blockquote {
  margin: 0; padding: .625rem 1rem; border-radius: var(--radius);
  color: var(--foreground); background: var(--secondary);
}
.answers { display: flex; flex-flow: row wrap; gap: .5rem }
.answers label { flex: 1 1 11rem; padding: .75rem; border: 1px solid var(--border); border-radius: var(--radius); cursor: pointer }
.answers label:has(:checked) { border-color: var(--primary); background: var(--selected) }
.answers small { display: block }
.ruling-form { max-width: none }
.ruling-form > footer { justify-content: space-between; align-items: center }
.ruling, .handovers { padding: 0; border: 0 }
.handovers { --gap: .25rem }
.invitee-notice { max-width: none; margin: 0 }

/* The fork from a decider down to two notes. Its lines are borders and backgrounds. */
.fork { --line: var(--input); --fork-gap: clamp(.5rem, 2vw, 1.5rem); display: grid; grid-template: auto auto 1fr / repeat(2, minmax(0, 1fr)); column-gap: var(--fork-gap); margin: 0 }
.decider {
  grid-column: 1 / -1; justify-self: center; position: relative; display: flex; align-items: center; gap: .75rem;
  margin-bottom: 1rem; padding: .625rem 1.25rem .625rem .875rem;
  border: 2px solid var(--primary); border-radius: calc(var(--radius) * 1.5); background: var(--selected);
}
.decider > div { display: grid; line-height: 1.3 }
.decider small { color: var(--primary-text) }
.decider div span, .branch li span { font-size: .8125rem; color: var(--muted-foreground) }
.decider::after { content: ""; position: absolute; top: calc(100% + 2px); left: calc(50% - 1px); height: 1rem; border-left: 2px solid var(--line) }
.branch { position: relative; display: grid; grid-row: 2 / 4; grid-template-rows: subgrid }
.branch::before { content: ""; position: absolute; top: 0; width: calc(50% + var(--fork-gap) / 2); border-top: 2px solid var(--line) }
.branch:nth-child(2)::before { left: 50% }
.branch:nth-child(3)::before { right: 50% }
.branch ol {
  display: grid; justify-items: center; align-content: end; gap: .875rem; margin: 0; padding: .875rem 0; list-style: none;
  background: linear-gradient(var(--line), var(--line)) center / 2px 100% no-repeat;
}
.branch li {
  display: flex; flex-wrap: wrap; justify-content: center; align-items: baseline; gap: 0 .375rem; margin: 0; padding: .25rem .75rem;
  border: 1px solid var(--line); border-radius: 1rem; background: var(--background); text-align: center;
}
.branch .note { display: flex; flex-direction: column }
.branch .note > footer { margin-top: auto }
.branch .note .author :is(.avatar, span) { display: none }
@media (max-width: 40rem) {
  .branch li { flex-direction: column; align-items: center }
  .branch .note { padding: .625rem }
  .branch .note .words { font-size: .9375rem }
}

/* The crew */
.crew-tree { --indent: clamp(0rem, 3vw - .75rem, 1rem); padding: .5rem }
.crew-tree .tree-row { height: 2.75rem; padding-inline-start: calc(var(--depth) * var(--indent) + .25rem) }
.crew-tree .avatar { margin-inline-end: .375rem }
.crew-tree [role=tree] { max-height: 70dvh }
.person { display: flex; align-items: center; gap: .75rem }
.person hgroup { flex: 1; min-width: 0 }
.facts { display: grid; grid-template-columns: auto 1fr; gap: .25rem 1rem; align-items: baseline; margin: 0 }
.facts dt { color: var(--muted-foreground) }
.facts dd { margin: 0 }
.one-field, .card-form { display: grid; grid-template-columns: minmax(0, 1fr) 7.5rem; gap: .5rem; align-items: end }
.one-field > button, .card-form > button { align-self: end; justify-self: stretch }
.card-form { padding-top: 1rem; border-top: 1px solid var(--border) }
.card-form > :first-child { grid-column: 1 / -1 }

/* Signing in */
.entrance { display: grid; grid-template-columns: 1fr 1fr; min-height: 100dvh }
.entrance > aside {
  display: grid; align-content: center; gap: 1rem; padding: 3rem clamp(1.5rem, 6vw, 6rem);
  color: var(--foreground); font-size: 1.1rem;
  background: var(--sticks) top / 100% 1.5rem no-repeat, radial-gradient(circle at 20% 110%, #3b3499, #121218 70%);
}
.entrance > aside svg { width: 3rem; height: 3rem }
.entrance .app-name { font-size: clamp(1.6rem, 4vw, 3.2rem); font-weight: 700; line-height: 1.1 }
.entrance > main { align-self: center }
@media (max-width: 48rem) {
  .entrance { grid-template-columns: 1fr; align-content: start }
  .entrance > aside { padding-bottom: 1.5rem; font-size: 1rem }
  .entrance > aside svg { display: none }
}

.sign-in { width: 100%; max-width: 24rem; margin-inline: auto }
.signed-out { visibility: hidden }
.sign-in-again { width: 26rem; border: 0; background: none; box-shadow: none }
.sign-in-again[open] { display: grid; gap: 1rem }
.sign-in-again > .row { order: -1 }
.sign-in-again::backdrop { background: var(--background) }
