@import "stet/look";

/* The build works out the page's colors from this one. `stet doc PAGE-PARTS.look` has the other settings, and the classes. */
@palette { color: #3f3d9e; gray: warm }

:root { --font-heading: "Iowan Old Style", Charter, "Bitstream Charter", Cambria, Georgia, serif }

.sign-in { width: 100%; max-width: 24rem; margin-inline: auto }
.signed-out { visibility: hidden }
.sign-in-again { width: 26rem; border: 0; background: none; box-shadow: none }
.sign-in-again[open] { display: grid; gap: 1rem }
.sign-in-again > .row { order: -1 }
.sign-in-again::backdrop { background: var(--background) }
fieldset[name=code] { display: contents }

.narrow-form { max-width: 36rem }
.format-fields { display: grid; grid-template-columns: repeat(3, 1fr); gap: 1rem; align-items: start }

.exam-cards { display: grid; grid-template-columns: repeat(auto-fill, minmax(min(20rem, 100%), 1fr)); gap: 1rem; padding: 0; list-style: none }
.exam-card { position: relative; display: flex; flex-direction: column; gap: .5rem; margin: 0 }
