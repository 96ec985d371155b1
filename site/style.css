@import "stet/look";

/* Amber means "on hold" and green means "stands", so the app's own color is neither. */
@palette { color: #4f46c8; gray: neutral }

:root {
  --radius: 8px;
  /* The stripes of a clapperboard's sticks. */
  --sticks: repeating-linear-gradient(120deg, #17171c 0 14px, #f4f2ec 14px 28px);
}

/* The frame */
.shell > header { padding-top: 8px; min-height: 3.75rem; background: var(--sticks) top / 100% 8px no-repeat, var(--background) }
.me { display: flex; align-items: center; gap: .5rem; color: inherit; text-decoration: none }
.account { max-width: 26rem }
/* On the right, a toast would cover the buttons of a side panel. */
@media (min-width: 60rem) { .toasts { --toasts-inset: auto auto 1rem 1rem } }

.with-aside { display: grid; grid-template-columns: minmax(0, 1fr) 24rem; gap: 2rem; align-items: start }
@media (max-width: 60rem) { .with-aside { grid-template-columns: minmax(0, 1fr) } }

/* The crew */
.crew-tree { --indent: clamp(.75rem, 3vw, 2.25rem); padding: .5rem }
.crew-tree .tree-row { height: 2.75rem; padding-inline-start: calc(var(--depth) * var(--indent) + .25rem) }
.crew-tree .avatar { margin-inline-end: .375rem }
.person { display: flex; align-items: center; gap: .75rem }
.person hgroup { flex: 1; min-width: 0 }
.facts { display: grid; grid-template-columns: auto 1fr; gap: .25rem 1rem; align-items: baseline; margin: 0 }
.facts dt { color: var(--muted-foreground) }
.facts dd { margin: 0 }
.one-field, .card-form { display: grid; grid-template-columns: minmax(0, 1fr) 7.5rem; gap: .5rem; align-items: end }
.one-field > button, .card-form > button { align-self: end; justify-self: stretch }
.card-form { padding-top: 1rem; border-top: 1px solid var(--border) }
.card-form > :first-child { grid-column: 1 / -1 }

/* Signing in */
.entrance { display: grid; grid-template-columns: 1fr 1fr; min-height: 100dvh }
.entrance > aside {
  display: grid; align-content: center; gap: 1rem; padding: 3rem clamp(1.5rem, 6vw, 6rem);
  color: var(--foreground); font-size: 1.1rem;
  background: var(--sticks) top / 100% 1.5rem no-repeat, radial-gradient(circle at 20% 110%, #3b3499, #121218 70%);
}
.entrance > aside svg { width: 3rem; height: 3rem }
.entrance .app-name { font-size: clamp(1.6rem, 4vw, 3.2rem); font-weight: 700; line-height: 1.1 }
.entrance > main { align-self: center }
@media (max-width: 48rem) {
  .entrance { grid-template-columns: 1fr; align-content: start }
  .entrance > aside { padding-bottom: 1.5rem; font-size: 1rem }
  .entrance > aside svg { display: none }
}

.sign-in { width: 100%; max-width: 24rem; margin-inline: auto }
.signed-out { visibility: hidden }
.sign-in-again { width: 26rem; border: 0; background: none; box-shadow: none }
.sign-in-again[open] { display: grid; gap: 1rem }
.sign-in-again > .row { order: -1 }
.sign-in-again::backdrop { background: var(--background) }
