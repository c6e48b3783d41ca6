@import "stet/look";

@palette { color: #f0cf8e; gray: cool }

:root {
  --font-heading: "Iowan Old Style", "Palatino Linotype", Palatino, Georgia, "Liberation Serif", serif;
  --night: #05060e;
  --panel: #0d1020;
  --line: #252a45;
  --gold: #f0cf8e;
  --faint: #9ba3c4;
}

body { background: var(--night) }

.observatory { display: flex; height: 100dvh; background: var(--night) }

/* The sky, and the words and controls around it. */

.stage { position: relative; flex: 1; min-width: 0; display: flex; flex-direction: column }
.window { position: relative; flex: 1; min-height: 0 }
#sky { position: absolute; inset: 0; width: 100%; height: 100%; touch-action: none }
#sky.over-moon { cursor: pointer }

.stage > header {
  position: absolute;
  z-index: 1;
  inset: 1.1rem auto auto 1.4rem;
  max-width: 17rem;
  outline: none;
  pointer-events: none;
  text-shadow: 0 0 8px var(--night), 0 0 3px var(--night);
}

h1, h2, h3 { font-family: var(--font-heading) }
h1 { margin: 0; font-size: 1.7rem; font-weight: 400; color: var(--gold) }

.stage > footer {
  position: relative;
  display: flex;
  flex-wrap: wrap;
  gap: .5rem 1rem;
  justify-content: space-between;
  padding: .6rem 1rem;
  border-top: 1px solid var(--line);
  background: var(--panel);
}

.time { display: flex; align-items: center; gap: .5rem }
.day { color: var(--faint); font-variant-numeric: tabular-nums; white-space: nowrap }
.backward[aria-pressed="true"] { background: var(--gold); color: var(--night) }
.caption { margin: .3rem 0 0; color: var(--faint); line-height: 1.4 }
.option { position: absolute; inset: auto auto .9rem 1.4rem; color: var(--faint) }

.range {
  position: absolute;
  inset: auto 1rem 3.4rem;
  margin: 0;
  font: 1.3rem/1.15 var(--font-heading);
  font-variant-numeric: lining-nums tabular-nums;
  text-align: center;
  pointer-events: none;
}

/* Trips in time. */

.travel { display: flex; flex-wrap: wrap; align-items: center; justify-content: end; gap: 0 1rem; width: 100% }
.travel p { width: 100%; margin: 0; text-align: end }
.travel [type="range"] { flex: 1; width: 0; height: 2rem }
.travel form { display: flex; align-items: center; gap: .4rem }
.travel label { display: block; color: var(--faint); font-weight: 400; white-space: nowrap }
#day { width: 4rem }

.traveling { position: absolute; inset: auto 0 calc(100% + 3.5rem); margin: 0; text-align: center; pointer-events: none }

:is(.traveling, .at-pass) span {
  padding: .4rem .8rem;
  border: 1px solid var(--gold);
  border-radius: 1rem;
  background: var(--panel);
}

/* It waits a moment, so that it doesn't flicker on a short trip. */
.traveling span { animation: appear .1s .15s backwards }

@keyframes appear {
  from { opacity: 0 }
}

/* The desk beside it. */

.desk {
  flex: none;
  display: flex;
  flex-direction: column;
  width: 24rem;
  border-left: 1px solid var(--line);
  background: var(--panel);
  counter-reset: step;
}

.leaf { flex: 1; display: grid; gap: .9rem; align-content: start; padding: .9rem 1.1rem; overflow-y: auto }

.step { display: grid; gap: .5rem; counter-increment: step }
.step header { display: flex; align-items: center; justify-content: space-between }
.step h2 { margin: 0; font-size: 1.25rem; font-weight: 400 }
.step h2::before { content: counter(step); margin-right: .55rem; color: var(--gold) }

.moons { display: grid; grid-template-columns: repeat(4, 1fr); gap: .25rem }

.moons button {
  display: flex;
  align-items: center;
  gap: .4rem;
  padding: .25rem .45rem;
  border: 1px solid var(--line);
  border-radius: 1rem;
  font-size: .85rem;
}

.moons button::before {
  content: "";
  flex: none;
  width: .55rem;
  height: .55rem;
  border-radius: 50%;
  background: var(--moon);
}

.moons button:hover:enabled { border-color: var(--moon) }
.moons button:disabled { opacity: .3 }

.moons button[aria-pressed="true"] {
  border-color: var(--moon);
  background: color-mix(in srgb, var(--moon) 24%, transparent);
}

/* Naming a relationship, and the evidence for it. */

.step p { margin: 0; line-height: 1.4 }
.laps, .nearest { color: var(--faint) }
:is(.laps, .nearest) b { color: var(--foreground); font-variant-numeric: tabular-nums }

.segmented { background: #1a1f38 }
.segmented > [aria-pressed="true"] { background: #39416b; color: white }

.naming { display: grid; gap: .5rem }
.naming .segmented { display: grid; grid-template-columns: repeat(3, 1fr); width: 100% }
.proposal { display: flex; flex-wrap: wrap; align-items: center; gap: .45rem; min-height: 2.1rem }
.proposal select { width: auto }

.chart { display: grid; grid-template-columns: 3.7rem 1fr; gap: .35rem .4rem; margin: 0 }
.chart svg { width: 100%; height: 5.25rem; overflow: visible; border-radius: .3rem; background: var(--night) }
.chart :is(line, polyline) { fill: none; vector-effect: non-scaling-stroke }
.chart line { stroke: var(--line) }
.chart polyline { stroke: var(--faint); stroke-width: 1.6; stroke-linejoin: round }
.chart.held polyline { stroke: var(--moon) }
.chart figcaption { grid-column: 2; margin: 0; color: var(--faint); font-size: .8rem }

.marks {
  display: grid;
  align-content: space-between;
  justify-items: end;
  color: var(--faint);
  font-size: .68rem;
  line-height: 1;
  white-space: nowrap;
}

.verdict { display: flex; align-items: start; gap: .8rem }
.verdict button { flex: none }
.objection, .travel p, .no-pass { color: #ffb4a2; font-size: .8rem }

.outcome { outline: none }
.aside { color: var(--faint) }

.credit {
  display: grid;
  gap: .15rem;
  padding: .6rem .8rem;
  border: 1px solid #f0cf8e60;
  border-radius: .5rem;
  background: #f0cf8e12;
}

.credit small { display: flex; align-items: center; gap: .3rem; color: var(--gold) }
.credit h3 { margin: 0; font-size: 1.4rem; font-weight: 400 }

@media (prefers-reduced-motion: no-preference) {
  .credit { animation: gleam .9s ease-out }
}

@keyframes gleam {
  from { background: #f0cf8e70; box-shadow: 0 0 2rem #f0cf8e70 }
}

/* Close passes. A refusal goes above the buttons, so that it's in sight whenever they are. */

.passes { display: grid; grid-template-columns: auto auto; gap: .15rem .4rem; padding-top: .6rem; border-top: 1px solid var(--line) }
.passes :is(h2, p) { grid-column: 1 / -1; margin: 0 }
.passes h2 { font-size: 1.25rem; font-weight: 400 }
.passes button { padding-inline: .4rem }
.no-pass { min-height: 2lh; line-height: 1.2 }

.at-pass { position: absolute; inset: 1.4rem 1rem auto auto; margin: 0; pointer-events: none }

/* The logbook. */

.desk [role="tablist"] { flex: none; padding: .35rem 1.1rem 0 }
.tally { margin-left: .3rem; color: var(--gold); font-variant-numeric: tabular-nums }
.leaf > p, .credit p { margin: 0 }
.entries { display: grid; gap: .8rem; margin: 0; padding: 0; list-style: none }
.entries li { display: grid; justify-items: end; gap: .2rem }

.plate {
  display: grid;
  grid-template-columns: 5.6rem 1fr;
  align-items: center;
  gap: .8rem;
  width: 100%;
  padding: .4rem .6rem;
  border: 1px solid var(--line);
  border-radius: .5rem;
  background: #080a16;
  text-align: start;
  white-space: normal;
}

.plate:hover { border-color: var(--gold) }
.plate > span { display: grid; gap: .1rem; line-height: 1.35 }
.plate b { font: 400 1.25rem var(--font-heading) }
.plate small { color: var(--gold) }
.plate .figure { width: 100%; height: auto }

/* Hints. */

.guide { display: grid; gap: .4rem }
.guide h2 { margin: 0; color: var(--faint); font-size: 1.1rem; font-weight: 400; font-style: italic }
.leads { display: flex; flex-wrap: wrap; justify-content: space-between; gap: 0 .5rem; color: var(--faint) }
.leads { scroll-margin-top: .5rem }
.leads, .leads button { font-size: .8rem }
.caption button { pointer-events: auto }

.moons .logged::before {
  width: .4rem;
  height: .7rem;
  margin: -.2rem .1rem 0 .05rem;
  border: solid var(--moon);
  border-width: 0 2px 2px 0;
  border-radius: 0;
  background: none;
  rotate: 45deg;
}

/* A high-contrast theme has its own colors for what's chosen, and they only work as a pair. */

@media (forced-colors: active) {
  .observatory button[aria-pressed="true"] { border-color: Highlight; background: Highlight; color: HighlightText }
  .moons button[aria-pressed="true"]::before { --moon: HighlightText }
}

/* On a phone the sky stays in view, and the desk scrolls below it, or beside it in landscape. */

@media (max-width: 60rem), (max-height: 32rem) {
  .desk { width: 21.5rem }
  h1 { font-size: 1.25rem }
  .caption { margin: 0; font-size: .8rem }
  .stage > header { inset: .5rem auto auto .8rem }
  .stage > footer { justify-content: center; gap: .35rem 1rem; padding: .4rem }
  .time { flex-wrap: wrap; justify-content: center; gap: .3rem }
  .time .segmented > button { padding-inline: .6rem }
  .day, .travel label { font-size: .875rem }
  .travel { gap: 0 .6rem; padding-inline: .4rem }
  .backward { padding-inline: .6rem }
  .backward span { display: none }
  .option { inset: auto auto .5rem .8rem; font-size: .8rem }
  .option.lane { max-width: 7rem }
  .at-pass { inset: .7rem .5rem auto auto; font-size: .8rem }
  .at-pass span { padding: .2rem .5rem }
  .range { bottom: 2.5rem; font-size: 1rem }
  .leaf { padding-inline: .8rem }
}

@media (max-width: 60rem) and (orientation: portrait) {
  .observatory { flex-direction: column }
  .stage { flex: 0 0 min(66dvh, 100dvh - 13.5rem, 100vw + 11rem) }
  .stage > header { position: static; max-width: none; min-height: 4.4rem; padding: .4rem .8rem 0 }
  .desk { flex: 1; width: auto; min-height: 0; border-left: 0; border-top: 1px solid var(--line) }
  .desk [role="tablist"] { padding: 0 .8rem }

  /* "behind" and "ahead" are always below the planet, so these go above it. */
  .option.lane { inset: .7rem auto auto .8rem; max-width: none }
  .window .zoomable-buttons { inset: .3rem .5rem auto auto }
  .at-pass { position: fixed; top: .5rem }
}

@media (max-width: 24rem) {
  .day { font-size: .75rem }
  .at-pass { right: .2rem; font-size: .7rem }
  .backward, .time .segmented > button { padding-inline: .3rem }
}
