@import "stet/look";

/* The build works out the page's colors from this one. `stet doc PAGE-PARTS.look` has the other settings, and the classes. */
@palette { color: #3f3d9e; gray: warm }

:root {
  --font-heading: "Iowan Old Style", Charter, "Bitstream Charter", Cambria, Georgia, serif;
  --chalk: #e0a21b; /* This marks what's only supposed, such as one more topic or a practice draw. */
}

/* Signing in */
.sign-in { width: 100%; max-width: 24rem; margin-inline: auto }
.signed-out { visibility: hidden }
.sign-in-again { width: 26rem; border: 0; background: none; box-shadow: none }
.sign-in-again[open] { display: grid; gap: 1rem }
.sign-in-again > .row { order: -1 }
.sign-in-again::backdrop { background: var(--background) }
fieldset[name=code] { display: contents }

.welcome {
  display: grid; grid-template-columns: minmax(0, 1fr) 24rem; gap: 2rem 4rem; align-content: center; align-items: center;
  max-width: 66rem; min-height: 100dvh; margin-inline: auto; padding: 2rem 1.25rem;
}
.welcome > .sign-in { grid-area: 1 / 2 / 3 }
.welcome h1 { font-size: clamp(2.25rem, 6vw, 3.5rem); line-height: 1.05 }
.lead { font-size: 1.125rem; color: var(--muted-foreground) }

/* Pieces that many screens use */
hgroup .badge { margin-inline-start: .375rem }
h1, h2 { overflow-wrap: anywhere }
.hint { display: flex; align-items: center; gap: .4rem; font-size: .875rem }
.eyebrow { font-size: .75rem; font-weight: 600; letter-spacing: .06em; text-transform: uppercase; color: var(--muted-foreground) }
.unbroken { white-space: nowrap }
.notes { max-width: 48rem; white-space: pre-line; overflow-wrap: anywhere }
.search { flex: 1; min-width: 8rem; max-width: 18rem; margin-inline-end: auto }
.inline-label { display: flex; align-items: center; gap: .5rem }
.columns > form { align-self: start }
.narrow-form { max-width: 36rem }
.format-fields { display: grid; grid-template-columns: repeat(3, 1fr); gap: 0 1rem }
/* The labels share one row and any refusals the next, so the boxes line up even if a label wraps. */
.format-fields > div { display: grid; grid-row: span 2; grid-template-rows: subgrid }
.format-fields label { align-self: end }
.format-fields > p { display: grid; align-self: center; margin: 0; overflow-wrap: anywhere }
.format-fields output { font-size: 1.25rem; font-weight: 600 }
.entry-fields { grid-template-columns: 2fr 1fr 1fr }
.totals { padding-top: 1rem; border-top: 1px solid var(--border) }
.area-table :is(th, td) { padding-inline: .25rem }
.area-table td:first-child { white-space: normal; overflow-wrap: anywhere }
.misfits { overflow-wrap: anywhere }
textarea.tall { min-height: 8rem; max-height: 24rem }
.with-aside { display: grid; grid-template-columns: minmax(0, 1fr) 24rem; gap: 2rem; align-items: start }
@media (min-height: 42rem) { .pinned { position: sticky; top: 4.25rem } }

/* The list of exams */
.exam-cards { display: grid; grid-template-columns: repeat(auto-fill, minmax(min(20rem, 100%), 1fr)); gap: 1rem; padding: 0; list-style: none }
.exam-card { position: relative; display: flex; flex-direction: column; gap: .375rem; margin: 0 }
.exam-card:hover { border-color: var(--primary) }
.exam-card > * { margin: 0 }
.exam-card > .badge { align-self: start; margin-bottom: .25rem }
.exam-card h2 a { color: inherit; text-decoration: none }
.exam-card h2 a::after { content: ""; position: absolute; inset: 0 }
.exam-card > .card-foot { margin-top: auto; padding-top: .75rem }
.card-figure { font: 600 1.75rem var(--font-heading); color: var(--primary-text) }
.join-card { display: grid; gap: .75rem; align-content: start; margin: 0; border-style: dashed; background: none; box-shadow: none }

/* Lists of topics */
.topic-row { display: flex; flex: 1; align-items: center; gap: .5rem; min-width: 0 }
p.topic-row { margin: .25rem 0 0 }
.topic-number { flex: none; min-width: 1.75rem; color: var(--muted-foreground); font-variant-numeric: tabular-nums }
.topic-title { flex: 1; min-width: 0; overflow-wrap: anywhere }
.area h2 {
  display: flex; justify-content: space-between; align-items: baseline; gap: 1rem;
  margin: .5rem 0 .25rem; padding: 0 .625rem .375rem; border-bottom: 1px solid var(--border);
}
.area h2 small { flex: none; font: .8125rem var(--font-sans); color: var(--muted-foreground) }
.area-facts { display: flex; flex-wrap: wrap; justify-content: space-between; gap: 0 1rem; max-width: none; margin: 0 .625rem .375rem; font-size: .8125rem; color: var(--muted-foreground) }
.gain b { color: var(--foreground) }
.tick-row { display: flex; align-items: center; gap: .625rem; margin: 2px 0; padding: .5rem .625rem; border-radius: var(--radius); cursor: pointer }
.tick-row:hover { background: var(--muted) }
.tick-row:has(:checked) { background: color-mix(in oklab, var(--primary) 10%, transparent) }

/* The chance, and its charts */
.chance { display: grid; gap: .375rem }
.chance > p, .chart > p { margin: 0 }
.chance-figure { font: 600 3.5rem/1.05 var(--font-heading); color: var(--primary-text) }
.exact { font-size: .875rem; color: var(--muted-foreground); overflow-wrap: anywhere }
.chance > .one-more { margin-top: .375rem; padding: .625rem .75rem; border-radius: var(--radius); background: color-mix(in oklab, var(--chalk) 20%, transparent) }
.chance-pill { display: none }

.one-more { overflow-wrap: anywhere }
.area-picker { width: auto; max-width: 11rem; text-overflow: ellipsis }
.chart { display: grid; gap: .5rem }
.chart input { width: calc(100% - 2.25rem); margin-inline: 2.25rem 0 }
.chart > small { padding-inline-start: 2.25rem; text-align: center }
.chart p.supposed { padding-inline-start: 2.25rem; text-align: center; font-size: .875rem }
.bars { display: grid; grid-template-columns: 2.25rem 1fr; height: 7rem }
.bars .scale {
  display: flex; flex-direction: column; justify-content: space-between; margin-block: -.5em;
  font-size: .6875rem; line-height: 1; color: var(--muted-foreground);
}
.bars svg { width: 100%; height: 7rem; overflow: visible }
.bars line { stroke: var(--border); vector-effect: non-scaling-stroke }
.bars rect { fill: color-mix(in oklab, var(--primary-text) 35%, var(--card)) }
.bars rect.reached { fill: var(--primary-text) }
.bars rect.supposed { fill: var(--chalk) }
.milestones { display: grid; grid-template-columns: repeat(4, 1fr); gap: .375rem; margin: 0; text-align: center }
.milestones > div { padding: .375rem .125rem; border-radius: var(--radius); background: var(--muted) }
.milestones > .reached { background: var(--primary); color: var(--primary-foreground) }
.milestones dt { font-weight: 600; color: inherit }
.milestones dd { margin: 0; font-size: .8125rem }

.area-outcomes { display: grid; gap: .375rem }
.area-outcomes > * { margin: 0; overflow-wrap: anywhere }
.area-outcomes h3 small { margin-inline-start: .25rem; font-weight: normal }
.outcomes { display: grid; gap: .5rem; margin: 0; padding: 0; list-style: none }
.outcomes li { display: grid; grid-template-columns: 5.5rem 1fr 3.75rem; align-items: center; gap: .5rem; margin: 0 }
.outcomes b { text-align: end; font-variant-numeric: tabular-nums }
.track { overflow: hidden; border-radius: 3px; background: var(--muted) }
.track > span { display: block; height: .875rem; background: color-mix(in oklab, var(--muted-foreground) 50%, var(--card)) }
.enough .track > span { background: var(--primary) }

/* Drawn topics */
.tickets { display: grid; grid-template-columns: repeat(auto-fit, minmax(min(14rem, 100%), 1fr)); gap: 1rem; margin: 0; padding: 0; list-style: none; perspective: 60rem }
.ticket {
  position: relative; display: flex; flex-direction: column; gap: .375rem; min-height: 13rem; margin: 0; padding: 1rem;
  border: 1px solid var(--border); border-top: .375rem solid var(--primary); border-radius: var(--radius);
  background: var(--card); box-shadow: 0 2px 8px rgb(0 0 0 / .07); overflow-wrap: anywhere;
}
.ticket-number { font: 600 2.5rem/1.1 var(--font-heading); color: var(--primary-text) }
.ticket-title { font-size: 1.0625rem; line-height: 1.3 }
.ticket-foot { display: flex; flex-wrap: wrap; align-items: center; gap: .5rem; margin-top: auto; padding-top: .5rem }
.covers::after { content: ""; position: absolute; inset: 0; cursor: pointer }
.ticket:has(:checked) { outline: 2px solid var(--primary); background: color-mix(in oklab, var(--primary) 7%, var(--card)) }
.ticket.set-aside { border-top-color: var(--border); background: none; box-shadow: none }
.ticket.set-aside > :is(.ticket-number, .ticket-title) { font-weight: normal; color: var(--muted-foreground) }
.practice { grid-template-columns: repeat(auto-fit, minmax(min(10rem, 100%), 1fr)) }
.practice .ticket { border-top-color: var(--chalk) }

.minimums { display: grid; grid-template-columns: repeat(auto-fit, minmax(9.5rem, 1fr)); gap: 1rem; margin: 0; list-style: none }
.minimums li { display: grid; justify-items: start; align-content: start; gap: .125rem; margin: 0; overflow-wrap: anywhere }

.face-down { display: flex; flex-wrap: wrap; justify-content: center }
.face-down .ticket {
  align-items: center; justify-content: center; width: 7rem; min-height: 9.5rem; border: 0;
  font: 600 2.5rem var(--font-heading); color: var(--primary-foreground); background: var(--primary);
  outline: 1px solid color-mix(in oklab, var(--primary-foreground) 45%, transparent); outline-offset: -.5rem;
}
.face-down .ticket:nth-child(odd) { rotate: -2deg }
.face-down .ticket:nth-child(even) { rotate: 2deg }

/* The tickets turn over one after another. */
@media (prefers-reduced-motion: no-preference) {
  li.ticket { animation: turn-over .45s ease-out backwards; animation-delay: calc(var(--place, 0) * .18s) }
}
@keyframes turn-over { from { transform: rotateY(90deg) } }

.your-turn { display: grid; justify-items: center; gap: 1.5rem; padding-block: 1.5rem; text-align: center }
.your-turn h2 { font: 600 1.75rem var(--font-heading) }
.your-turn button { height: auto; padding: .75rem 2rem; font-size: 1.125rem }
.steps { display: grid; gap: .375rem; margin: 0; padding-inline-start: 1.25rem; list-style: decimal }

/* Students and their marks */
.join-code { font: 600 1.25rem var(--font-mono, monospace); letter-spacing: .05em; color: var(--primary-text) }
.student { display: grid }
.student a { font-weight: 600 }
.student .namesake { justify-self: start; margin-top: .25rem }
.row-actions { display: flex; justify-content: end; align-items: center; gap: .25rem }
.balls { display: flex; flex-wrap: wrap; gap: .25rem }
.ball { display: grid; place-items: center; min-width: 1.75rem; height: 1.75rem; border-radius: 1rem; font-size: .8125rem; background: var(--muted) }
.ball.chosen { font-weight: 600; color: var(--primary-foreground); background: var(--primary) }
.mark-fields { display: grid; gap: .75rem; width: 100% }
.mark-fields input { max-width: 8rem }
footer > p { margin: 0; align-self: center }
footer > p.result { margin-inline-end: auto; font-size: 1.125rem }
.comment { width: 100%; margin: 0; font-style: italic }
.points { font: 600 1.5rem var(--font-heading) }

/* With room for just one column, an aside's cards go above the main one, or below if they say `after-list`. */
@media (max-width: 56rem) {
  .with-aside { grid-template-columns: minmax(0, 1fr); gap: 1.25rem }
  .with-aside > aside { display: contents }
  .with-aside > aside > * { order: -1 }
  .with-aside > aside > .after-list { order: 1 }
  /* The chance floats in a lane of its own beside the list, so that no title passes under it. */
  .area { margin-inline-end: 3.5rem }
  .chance-pill {
    display: block; position: fixed; inset: auto .25rem 4.75rem auto; z-index: 1; width: 4rem; padding-block: .375rem; border-radius: 2rem;
    text-align: center; font-size: .8125rem; font-weight: 600; color: var(--primary-foreground); background: var(--primary); pointer-events: none;
  }
  .welcome { grid-template-columns: minmax(0, 1fr) }
  .welcome > .sign-in { grid-area: auto; max-width: none }
}

@media (max-width: 40rem) {
  li.ticket { min-height: 0; gap: .25rem }
  .ticket-number { font-size: 1.75rem }
  .face-down .ticket { width: 4.25rem; min-height: 6rem }
}
