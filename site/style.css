@import "stet/look";

/* Amber means "on hold" and green means "stands", so the app's own color is neither. */
@palette { color: #4f46c8; gray: neutral }

:root {
  --radius: 8px;
  /* The stripes of a clapperboard's sticks. */
  --sticks: repeating-linear-gradient(120deg, #17171c 0 14px, #f4f2ec 14px 28px);
}

/* The frame */
.shell > header { border-top: 6px solid; border-image: var(--sticks) 6 }
.me { display: flex; align-items: center; gap: .5rem; color: inherit; text-decoration: none }
.account { max-width: 26rem }

/* Signing in */
.entrance { display: grid; grid-template-columns: 1fr 1fr; min-height: 100dvh }
.entrance > aside {
  display: grid; align-content: center; gap: 1rem; padding: 3rem clamp(1.5rem, 6vw, 6rem);
  color: var(--foreground); font-size: 1.1rem;
  background: var(--sticks) top / 100% 1.5rem no-repeat, radial-gradient(circle at 20% 110%, #3b3499, #121218 70%);
}
.entrance > aside svg { width: 3rem; height: 3rem }
.entrance .app-name { font-size: clamp(1.6rem, 4vw, 3.2rem); font-weight: 700; line-height: 1.1 }
.entrance > main { align-self: center }
@media (max-width: 48rem) {
  .entrance { grid-template-columns: 1fr; align-content: start }
  .entrance > aside { padding-bottom: 1.5rem; font-size: 1rem }
  .entrance > aside svg { display: none }
}

.sign-in { width: 100%; max-width: 24rem; margin-inline: auto }
.signed-out { visibility: hidden }
.sign-in-again { width: 26rem; border: 0; background: none; box-shadow: none }
.sign-in-again[open] { display: grid; gap: 1rem }
.sign-in-again > .row { order: -1 }
.sign-in-again::backdrop { background: var(--background) }
