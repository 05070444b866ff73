@import "stet/look";

/* Green, amber and red are kept for verdicts, so the app's own color is a proofreader's blue ink. */
@palette { color: #4a43b8; gray: warm }

:root {
  --font-serif: Charter, "Bitstream Charter", "Iowan Old Style", Georgia, "Liberation Serif", serif;
  --font-heading: var(--font-serif);
}

/* The frame */
.me { display: flex; align-items: center; gap: .6rem; min-width: 0; color: inherit; text-decoration: none; line-height: 1.25; white-space: normal; overflow-wrap: anywhere }
.me small { display: block }
nav a:has(.nav-counts) { position: relative }
.nav-counts { position: absolute; top: .375rem; inset-inline-end: .375rem; display: flex; gap: .2rem }
.nav-count, .nav-soon { min-width: 1.25rem; padding-inline: .3rem; border-radius: 1rem; background: var(--destructive); color: var(--background); font-size: .75rem; font-weight: 700; line-height: 1.25rem; text-align: center }
.nav-soon { background: var(--primary); color: var(--primary-foreground); white-space: nowrap }
/* A phone's bar has no room for the wider count beside the icon, so the counts take its place. */
@media (width < 48rem) {
  .nav-counts:has(.nav-soon) { top: .5rem; inset-inline: 0; justify-content: center }
  .nav-counts:has(.nav-soon) > * { flex: none }
  nav a:has(.nav-soon) > svg { visibility: hidden }
}

/* Pieces that several screens use */
main, dialog, .toasts, #notices { overflow-wrap: anywhere }
/* The look keeps each of these on one line, but here they hold names and notes. */
.list small, .picker [role=option], .data-table td::before { white-space: normal }
:is(.chips, .standing) > .badge { max-width: 100%; white-space: normal }
main > .alert { width: auto; max-width: none }
.tiles { display: grid; grid-template-columns: repeat(auto-fit, minmax(min(16rem, 100%), 1fr)); gap: 1rem }
.with-aside { display: grid; grid-template-columns: minmax(0, 1fr); gap: 2rem; align-items: start }
.with-aside > .stack > :is(h2, h3) { margin-top: .75rem }
@media (width >= 64rem) { .with-aside { grid-template-columns: minmax(0, 1fr) 21rem } }
.titled { display: grid; gap: .1rem; justify-items: start; align-content: start }
.titled > a:not(.words) { color: inherit; font-weight: 600; text-decoration: none }
.titled > a:hover { text-decoration: underline }
.titled > small { color: var(--muted-foreground); font-weight: 400 }
.titled > .badge { margin-top: .4rem }
.words { font: 1.125rem / 1.35 var(--font-serif); color: var(--foreground); text-decoration: none }
a.words:hover { text-decoration: underline }
.plan-tag { color: var(--muted-foreground); font-size: .75rem; font-weight: 600; letter-spacing: .03em }
.publication { display: inline-flex; align-items: center; gap: .3rem; color: var(--muted-foreground); font-size: .8rem }
.publication.is-live { color: var(--primary-text); font-weight: 600 }

/* Forms */
.short-form { max-width: 28rem }
.choice small { display: block; color: var(--muted-foreground) }
.picker { --gap: .4rem }
.picker [role=option] { flex-wrap: wrap; padding-block: .35rem }
.picks { display: grid; gap: 0 }
.picks > label { display: flex; align-items: center; gap: .6rem; width: auto; padding: .55rem .25rem; border-bottom: 1px solid var(--border); cursor: pointer }
.picks > label:hover { background: var(--muted) }
.picks > label > input + * { flex: 1 }

/* Changing a feature's state */
.stage-button { display: inline-flex; align-items: center; gap: .25rem; width: auto; color: var(--muted-foreground) }
.stage-button:hover { color: var(--foreground) }
.on-plan > button { margin-top: auto; align-self: start; justify-self: start }
.verdict-change { --gap: .4rem; margin-block: .25rem }
dialog.stage-sheet { width: min(36rem, 100%); max-width: 100% }

/* Signing in */
.welcome { display: grid; grid-template-columns: repeat(auto-fit, minmax(min(20rem, 100%), 1fr)); gap: 3rem; align-items: center; align-content: center; max-width: 60rem; min-height: 100dvh; margin-inline: auto; padding: 1.5rem }
.welcome h1 { font-size: clamp(2.25rem, 6vw, 3.75rem); line-height: 1.05 }
.welcome h1 + p { font-size: 1.15rem }
.sign-in { width: 100%; max-width: 24rem; margin-inline: auto }
.signed-out { visibility: hidden }
.sign-in-again { width: 26rem; border: 0; background: none; box-shadow: none }
.sign-in-again[open] { display: grid; gap: 1rem }
.sign-in-again > .row { order: -1 }
.sign-in-again::backdrop { background: var(--background) }
