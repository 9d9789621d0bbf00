@import "stet/look";

@palette { color: #e8853a; gray: warm }

:root { color-scheme: dark; --font-heading: "Iowan Old Style", Palatino, Georgia, serif; }
html, body { height: 100%; overflow: hidden; background: #0d0907; }

/* The canvas lies behind everything, and the sheet is drawn in the room between the two bars. */
main {
  position: fixed;
  inset: 0;
  display: grid;
  grid-template: auto minmax(0, 1fr) auto / minmax(0, 1fr);
  padding: 0.6rem clamp(0.5rem, 2vw, 2rem);
  background: none;
  user-select: none;
}

canvas { position: fixed; inset: 0; z-index: -1; width: 100%; height: 100%; max-width: none; touch-action: none; cursor: crosshair; }
canvas { transition: opacity 0.4s; }
canvas:focus-visible { outline: 2px solid #a87a3a; outline-offset: -2px; }
canvas.changing { opacity: 0; }
.stage { display: grid; grid-template: minmax(0, 1fr) / minmax(0, 1fr); pointer-events: none; }
#room { display: grid; place-items: center; }

/* A trial's verdict has its space from the start, so the sheet never moves under a pressed tool. */
.stage.trial { grid-template-rows: auto minmax(0, 1fr) 5.4rem; text-align: center; font-size: 0.85rem; color: #c9b394; }
.brief, .outcome { display: grid; gap: 0.3rem; pointer-events: auto; }
.brief { padding-top: 0.3rem; }
.aim { margin: 0; color: #f3dfc1; }
.counts { display: flex; justify-content: center; gap: 1rem; margin: 0; white-space: nowrap; }
.counts div, .counts dt { display: flex; align-items: center; gap: 0.3rem; }
.counts dt { font-weight: 400; }
.counts dd { min-width: 2ch; margin: 0; text-align: start; font-weight: 600; font-variant-numeric: tabular-nums; color: #f0a860; }
.outcome { align-content: center; }
.outcome p { margin: 0; line-height: 1.25; color: #f3dfc1; }
.outcome b { font-family: var(--font-heading); font-size: 1.15em; color: #f08a78; }
.outcome b.won { color: #f5c95c; }
.outcome .row { justify-content: center; }

/* A wide window has room for them beside the square sheet. */
@media (aspect-ratio >= 6/5) {
  .stage.trial { grid-template: auto minmax(0, 1fr) / minmax(0, calc(100dvh - 8rem)) min(21rem, 55vw); justify-content: center; column-gap: 1rem; text-align: start; }
  .trial #room { grid-area: 1 / 1 / span 2; }
  .counts, .outcome .row { justify-content: start; }
  .outcome { align-content: start; margin-top: 0.6rem; }
}

@media (aspect-ratio >= 6/5) and (height >= 36rem) {
  .stage.trial { grid-template-rows: 1fr 1fr; column-gap: 2rem; font-size: 1rem; }
  .brief, .outcome { gap: 1rem; max-width: 17rem; }
  .brief { align-self: end; }
  .aim { font-family: var(--font-heading); font-size: 1.35rem; line-height: 1.3; }
  .counts { display: grid; gap: 0; justify-content: stretch; border-top: 1px solid #a87a3a55; }
  .counts div { justify-content: space-between; padding-block: 0.45rem; border-bottom: 1px solid #a87a3a55; }
  .counts dt { gap: 0.6rem; }
  .counts dd { text-align: end; }
  .outcome { margin-top: 1.4rem; }
  .outcome .best { display: block; margin-top: 0.3rem; }
  .outcome b { display: block; margin-bottom: 0.3rem; font-size: 1.7rem; font-weight: 500; }
}

header { display: flex; align-items: center; gap: 0.2rem 1.2rem; }
.switches { display: flex; gap: 0.2rem; }
h1 { margin: 0; font-size: 1.45rem; font-weight: 500; color: #f3dfc1; white-space: nowrap; }

.caption { flex: 1; margin: 0; overflow: hidden; white-space: nowrap; text-overflow: ellipsis; color: #c9b394; }
.caption b { margin-inline-end: 0.6rem; font-weight: 500; color: #f0a860; }
.tally { margin: 0; white-space: nowrap; font-size: 0.85rem; font-variant-numeric: tabular-nums; color: #c9b394; }
.sheets [role=menuitem] { padding-block: 0.35rem; line-height: 1.3; }
.sheets small { display: block; }
.sheets h2 { margin: 0.3rem 0 0; padding: 0.5rem 0.5rem 0.2rem; border-top: 1px solid var(--border); font-size: 1rem; font-weight: 500; color: #f0a860; }
.best { white-space: nowrap; color: #f5c95c; }
.sheets .best { margin-inline-start: 0.7rem; font-size: 0.85em; }
.help p { color: var(--foreground); }
.help h3 { margin-block: 0.4rem 0; font-size: 1.05rem; }
.help h2 { outline: none; }

main > footer { display: flex; flex-wrap: wrap; justify-content: center; align-items: center; gap: 0.4rem 1.6rem; }

.draft { display: flex; align-items: center; gap: 0.7rem; }
.draft label { gap: 0; width: 10rem; font-weight: 400; color: var(--muted-foreground); }
.draft b { font-weight: 500; color: var(--foreground); }

.dial {
  width: 2.8rem;
  height: 2.8rem;
  border: 2px solid #a87a3a;
  border-radius: 50%;
  background: radial-gradient(#2b2119, #14100c);
  cursor: grab;
  touch-action: none;
}

.dial > svg { display: block; fill: none; stroke: #a9d4ee; stroke-width: 1.1; stroke-linecap: round; stroke-linejoin: round; }
.locked .dial { position: relative; border-color: #5d5348; opacity: 1; cursor: not-allowed; }
.locked .dial > svg { stroke: #7d7468; }
.padlock { position: absolute; inset: auto -0.45rem -0.3rem auto; display: grid; padding: 0.2rem; border-radius: 50%; background: #a87a3a; color: #14100c; font-size: 0.7rem; }

/* The hint's height is fixed, so that the sheet doesn't move when its words change. */
.hint { flex-basis: 100%; height: 1lh; margin: 0; text-align: center; font-size: 0.85rem; color: #c9b394; }

/* Take back is fitted into the rows that are there, so that it takes no room from the sheet. */
@media (width < 62rem) {
  main > footer { column-gap: 0.8rem; }
  .draft label { width: 8rem; }
  .take-back { width: 2.4rem; padding-inline: 0; }
  .take-back span { display: none; }
}

@media (width < 40rem) {
  main > footer { column-gap: 0.4rem; }
  h1 { font-size: 1.1rem; }
  header { gap: 0.6rem; }
  .caption { font-size: 0.85rem; }
  .switches { gap: 0; }
  .hint { flex-basis: calc(100% - 2.9rem); height: 2lh; font-size: 0.8rem; line-height: 1.25; }
  .take-back { align-self: stretch; height: auto; min-height: 0; min-width: 0; padding-block: 0; }
  .draft { gap: 0.4rem; }
  .draft label { width: 5.6rem; font-size: 0.8rem; white-space: nowrap; }
}

@media (width < 23rem), (width < 40rem) and (aspect-ratio >= 6/5) {
  .counts svg { display: none; }
}

/* A phone on its side has no height to spare, for gaps or for a second row of controls. */
@media (height < 22rem) {
  .brief { gap: 0; padding-top: 0; }
  .outcome { gap: 0.15rem; margin-top: 0.2rem; }
}

@media (height < 22rem) and (width < 62rem) {
  [aria-label="Fresh sheet"] .wide-only { display: none; }
}
