@import "stet/look";
@palette { color: #f2a13c; gray: cool }

:root { --font-size: 14px; --rule: #262b36; --faint: #99a2b3; --ember: #ffab4a; }
body { margin: 0; background: #0d0f16; }
main { display: grid; grid-template: minmax(min(440px, 100dvh), 1fr) auto / minmax(0, 1fr) 330px; height: 100dvh; overflow-y: auto; }
h1 { margin: 0; font: 400 1.6rem/1.2 "Iowan Old Style", Palatino, Georgia, serif; }
h2 { margin: 0 0 6px; font-size: 11px; font-weight: 600; letter-spacing: 0.08em; text-transform: uppercase; color: var(--faint); }

.stage { display: grid; grid-template: auto minmax(0, 1fr) auto / minmax(0, 1fr); min-height: 0; background: #0d0f16; }
.stage > header { display: flex; flex-wrap: wrap; gap: 4px 20px; align-items: center; justify-content: space-between; padding: 14px 22px 4px; }
.stage > footer { display: flex; flex-wrap: wrap; gap: 10px; align-items: center; justify-content: center; padding: 4px 10px 18px; }
.stage > footer > p { width: 100%; margin: 0; min-height: 1lh; text-align: center; color: #c9cfdb; }
/* A page scrolls by whole pixels, which could leave a sliver of the caption out of sight. */
#caption { scroll-margin-bottom: 1px; }
.room[aria-pressed="true"] { border-color: var(--ember); color: #0d0f16; background: var(--ember); }
.bench { position: relative; }
.bench canvas { position: absolute; inset: 0; width: 100%; height: 100%; touch-action: none; cursor: crosshair; }
.bench canvas:focus-visible { outline-offset: -2px; }
#bench-keys { position: absolute; inset: 4px 0 auto; width: fit-content; margin: 0 auto; padding: 0 8px; border-radius: 4px; font-size: 12px; color: #c9cfdb; background: #0d0f16; pointer-events: none; }
canvas:not(:focus-visible) + #bench-keys { display: none; }
.bench .alert { position: absolute; inset: 40% 20% auto; }

/* The four domain colors are those of draw/iron.stet, made lighter. */
.key { display: flex; flex-wrap: wrap; gap: 2px 12px; margin: 0; padding: 0; list-style: none; font-size: 12px; color: var(--faint); }
.key li { display: flex; gap: 4px; align-items: center; margin: 0; }
.key svg { fill: currentColor; }
.points-east svg { color: #22c29c; rotate: 90deg; }
.points-south svg { color: #5068ee; rotate: 180deg; }
.points-west svg { color: #a562e6; rotate: 270deg; }
.points-north svg { color: #6fc4f0; }
.warm svg { color: #ff7a3c; }
.flaw svg { color: #55565e; }

aside { grid-area: 1 / 2 / 3; display: flex; flex-direction: column; gap: 9px; padding: 10px 20px; overflow-y: auto; background: #13161e; border-left: 1px solid var(--rule); font-variant-numeric: tabular-nums; }

.plot { display: grid; grid-template-columns: 1fr auto; gap: 4px 10px; align-items: end; }
.plot > :is(h2, svg, p) { grid-column: 1 / -1; }
.plot > h2 { margin: 0; }
.plot svg { width: 100%; border-radius: 8px; background: #0b0d12; }
.plot .grid { stroke: #181c25; }
.plot .axes { stroke: #3a4150; }
.plot text { font-size: 11px; fill: var(--faint); }
.plot .across { text-anchor: middle; }
.plot .up { text-anchor: end; dominant-baseline: central; }
.plot polyline { fill: none; stroke: var(--ember); stroke-width: 1.8; stroke-linejoin: round; }
/* A loop's color has to show on both sides of the live trace, which has just gone the same way. */
.plot .measured { stroke-width: 3.2; }
.plot .measured ~ polyline:not(.measured) { stroke-width: 1; }
.plot .faded { opacity: 0.4; }
.plot circle { fill: white; filter: drop-shadow(0 0 4px var(--ember)); }
.plot p { margin: 0; text-align: center; color: var(--ember); }
.plot label { gap: 4px; font-size: 12px; font-weight: 400; color: var(--faint); }
.plot label span { width: 0; white-space: nowrap; }

.sweeper { display: flex; flex-wrap: wrap; gap: 4px 10px; align-items: center; justify-content: space-between; }
.sweeper button { min-width: 150px; }
.sweeper fieldset { display: flex; flex-direction: row; gap: 12px; margin: 0; padding: 0; border: 0; }
.sweeper p { width: 100%; margin: 0; font-size: 12px; color: var(--faint); }
.sweeper .stopped { color: var(--ember); }

.books { display: grid; grid-template-columns: 1fr 1fr; gap: 6px 16px; font-size: 12px; line-height: 1.25; }
.books > div, .books dl { display: flex; flex: 1; flex-direction: column; gap: 0; margin: 0; }
.books dl div { display: flex; justify-content: space-between; white-space: nowrap; }
.books dt { font: inherit; color: var(--faint); }
.books dd { margin: 0; }
.books .total { margin-top: auto; padding-top: 2px; border-top: 1px solid #454c5c; font-weight: 600; }
.books p { grid-column: 1 / -1; margin: 0; text-align: center; color: #6fd6b4; }
.books #mean-heat { margin-top: -4px; color: var(--ember); }

.comparison { display: grid; grid-template-columns: minmax(0, 1fr); gap: 6px; padding: 4px 22px 10px; border-top: 1px solid var(--rule); font-size: 12px; font-variant-numeric: tabular-nums; }
.ink { padding-left: 8px; border-left: 22px solid; }
.meanings { color: var(--faint); }
.meanings p { margin: 0; }
.meanings b { font-weight: 600; color: #c9cfdb; }

.about { margin: auto 0 0; font-size: 12px; color: var(--faint); }

/* In a narrower window the rows are cards, which need their padding for their labels. */
@media (width > 48rem) {
  .comparison :is(th, td) { height: 24px; padding: 0 8px; font-size: 12px; }
  .comparison button { width: 24px; height: 24px; min-height: 0; padding: 0; }
}

@media (max-width: 1080px) {
  aside { grid-row: 1; }
  .comparison { grid-column: 1 / -1; }
}

/* A second row of buttons would take its height from the slab. */
@media (max-width: 900px) {
  .stage > footer button { gap: 4px; padding-inline: 6px; }
}

@media (max-width: 820px) {
  main { display: block; height: auto; }
  .stage > footer > p { min-height: 2lh; }
  .stage > footer button { flex-direction: column; gap: 2px; height: auto; padding: 6px 9px; font-size: 12px; }
  .bench { width: 100%; max-height: 90dvh; aspect-ratio: 4 / 3; }
}
