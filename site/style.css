@import "stet/look";

/* Ink blue on warm paper. The build works out the other colors from this one. */
@palette { color: #27408b; gray: warm }

:root { --font-heading: Charter, "Bitstream Charter", "Iowan Old Style", Georgia, serif; --font-size: 0.9375rem }

/* Signing in */

.sign-in { width: 100%; max-width: 24rem; margin-inline: auto }
main.narrow { padding-block-start: 12dvh }
.sign-in hgroup a { display: block }
.signed-out { visibility: hidden }
.sign-in-again { width: 26rem; border: 0; background: none; box-shadow: none }
.sign-in-again[open] { display: grid; gap: 1rem }
.sign-in-again > .row { order: -1 }
.sign-in-again::backdrop { background: var(--background) }

/* Parts that several screens use */
.account-link { color: inherit; text-decoration: none; --gap: 0.5rem }
.under { display: block; color: var(--muted-foreground) }
.short-form { max-width: 28rem }
.form-dialog { width: 36rem }
.form-dialog > h2 { margin-block-end: 1rem }
.pasted { min-height: 9rem; max-height: 40dvh; white-space: pre; overflow: auto }
.tiles { display: grid; grid-template-columns: repeat(auto-fill, minmax(min(19rem, 100%), 1fr)); gap: 1rem; padding: 0; list-style: none }
.tile { display: grid; align-content: start; gap: 0.4rem; height: 100%; overflow-wrap: anywhere }
.tile > * { margin: 0 }
.tile > .row { min-height: 1.4rem }
a.tile { color: inherit; text-decoration: none }
a.tile:hover { border-color: var(--primary) }

/* On a phone, buttons that are directly in a data table's cell are drawn on top of each other. */
.row-buttons { display: inline-flex; gap: 0.25rem; vertical-align: middle }

/* The links between an election's screens */
.sections { display: flex; margin-block-end: 1.75rem; gap: 0.25rem; overflow-x: auto; box-shadow: inset 0 -1px var(--border) }
.sections a { display: flex; align-items: center; gap: 0.45rem; padding: 0.6rem 0.85rem; border-block-end: 2px solid transparent; color: var(--muted-foreground); font-weight: 500; text-decoration: none }
.sections a:hover { color: var(--foreground) }
.sections a[aria-current] { border-color: var(--primary-text); color: var(--primary-text) }
.sections ~ h2, .sections ~ header h2, .sections ~ hgroup h2 { font-size: 1.25rem }
.sections ~ .alert { max-width: none }
.sections ~ .stats { margin-block-end: 1.75rem }
.sections ~ .stats > div { padding: 0; border: 0 }

@media (max-width: 40rem) {
  .sections { display: grid; grid-template-columns: repeat(3, 1fr); gap: 0 }
  .sections a { justify-content: center; padding-inline: 0.35rem }
  .sections svg { display: none }
}

/* Districts */
.district { display: flex; align-items: start; gap: 0.25rem }
.district > div { flex: 1; min-width: 0; overflow-wrap: anywhere }
.choices { display: grid; grid-template-columns: repeat(auto-fill, minmax(13rem, 1fr)); gap: 0.5rem 1rem; width: 100%; max-height: 45dvh; padding: 0.2rem; overflow-y: auto }
.inside { display: inline-grid; place-items: center; width: 1.6rem; height: 1.6rem; border-radius: 50%; background: var(--primary); color: var(--primary-foreground); vertical-align: middle; position: relative }

/* A contest or a candidate in a list */
.entry { display: flex; flex: 1; flex-wrap: wrap; align-items: center; gap: 0.25rem 0.5rem; min-width: 0 }
.entry > div:first-child { flex: 1 1 6rem; min-width: 0; overflow-wrap: anywhere }
.entry a { font-weight: 600 }
.new-candidate { display: grid; grid-template-columns: 3fr 2fr auto; align-items: start; gap: 0.5rem }
.new-candidate > button { margin-block-start: calc(1lh + 0.375rem) }

/* Measures */
.question { max-width: none; margin: 0; white-space: pre-line; overflow-wrap: anywhere }
.entry:has(.wording) { padding-block: 0.4rem }
.entry:has(.wording) > div:first-child { flex-basis: 14rem }
.wording { display: grid; gap: 0.4rem; width: 100%; overflow-wrap: anywhere }
.wording > * { margin: 0 }
.choice-fields { display: grid; justify-items: start; gap: 0.5rem }
.choice-fields > div { display: grid; grid-template-columns: minmax(0, 1fr) auto auto; align-items: start; gap: 0.25rem; width: 100% }
.choice-fields input { width: 100% }

/* Top positions */
.shares { display: grid; gap: 1rem; padding: 0; list-style: none }
.shares li { display: grid; grid-template-columns: 1fr auto; gap: 0.3rem 1rem; margin: 0; overflow-wrap: anywhere }
.shares .number { color: var(--muted-foreground) }
.bar { grid-column: 1 / -1; height: 0.6rem; border-radius: 0.3rem; background: var(--muted); overflow: hidden }
.bar > div { height: 100%; background: var(--primary-text); transition: width 0.3s }

/* A ballot, with its facts and buttons beside it */
.ballot-page { display: grid; align-items: start; gap: 1.5rem 2.5rem; grid-template-columns: minmax(0, 1fr) }
@media screen and (min-width: 56rem) { .ballot-page { grid-template-columns: 18rem minmax(0, 1fr) } }

.notice > div { display: grid; gap: 0.2rem; overflow-wrap: anywhere }
.notice p { margin: 0 }
.notice .note { white-space: pre-line }

/* ballot_paper.css says why a printout is made of blocks. */
@media print {
  .screen-only, .shell > header, .sections { display: none }
  .ballot-page, .with-notices, .notice, .notice > div { display: block }
  .notice { margin-block-end: 1.25rem }
  .notice > svg { float: left }
  .notice > div { margin-left: 1.8em }
}

/* The voters' screens */
.hero { display: grid; justify-items: center; gap: 0.9rem; padding: clamp(1.75rem, 6vw, 3.5rem) 1.25rem; border-radius: calc(var(--radius) * 2); background: linear-gradient(160deg, #27408b, #15214a); color: #fff; text-align: center }
.hero > * { margin: 0 }
.hero h1 { font-size: clamp(1.9rem, 5vw, 3rem) }
.hero p { max-width: 36rem; color: #dbe2f7 }
.hero .eyebrow { color: #f3d48b }
.hero input { width: min(30rem, 100%); height: 3rem; margin-block-start: 0.5rem; background-color: var(--background); color: var(--foreground); font-size: 1rem }
.eyebrow { color: var(--primary-text); font-size: 0.8rem; font-weight: 700; letter-spacing: 0.08em; text-transform: uppercase }
.polling-place, .streets { white-space: pre-line }
.back { --gap: 0.4rem; text-decoration: none }
