@import "stet/look";

/* The build works out the page's colors from this one. `stet doc PAGE-PARTS.look` has the other settings, and the classes. */
@palette { color: #3f3d9e; gray: warm }

:root { --font-heading: "Iowan Old Style", Charter, "Bitstream Charter", Cambria, Georgia, serif }

.sign-in { width: 100%; max-width: 24rem; margin-inline: auto }
.signed-out { visibility: hidden }
.sign-in-again { width: 26rem; border: 0; background: none; box-shadow: none }
.sign-in-again[open] { display: grid; gap: 1rem }
.sign-in-again > .row { order: -1 }
.sign-in-again::backdrop { background: var(--background) }
fieldset[name=code] { display: contents }

.narrow-form { max-width: 36rem }
.format-fields { display: grid; grid-template-columns: repeat(3, 1fr); gap: 1rem; align-items: start }

.exam-cards { display: grid; grid-template-columns: repeat(auto-fill, minmax(min(20rem, 100%), 1fr)); gap: 1rem; padding: 0; list-style: none }
.exam-card { position: relative; display: flex; flex-direction: column; gap: .5rem; margin: 0 }
.exam-card h2 a { color: inherit; text-decoration: none }
.exam-card h2 a::after { content: ""; position: absolute; inset: 0 }
.exam-card:hover { border-color: var(--primary) }

/* A main column, with a narrower one beside it that goes first on a phone. */
.with-aside { display: grid; grid-template-columns: minmax(0, 1fr) 24rem; gap: 2rem; align-items: start }
@media (max-width: 56rem) {
  .with-aside { grid-template-columns: minmax(0, 1fr) }
  .with-aside > aside { order: -1 }
}

textarea.tall { min-height: 8rem; max-height: 24rem }
.topic-row { display: flex; flex: 1; align-items: center; gap: .5rem; min-width: 0 }
.topic-number { flex: none; min-width: 1.75rem; color: var(--muted-foreground); font-variant-numeric: tabular-nums }
.topic-title { flex: 1; min-width: 0; overflow-wrap: anywhere }

.card-foot { margin-top: auto; padding-top: .5rem }
.join-card { display: grid; gap: .75rem; align-content: start; margin: 0; border-style: dashed; background: none; box-shadow: none }
.join-code { font: 600 1.25rem var(--font-mono, monospace); letter-spacing: .05em; color: var(--primary-text) }
.notes { max-width: 48rem; white-space: pre-line; overflow-wrap: anywhere }
.student { display: grid }
