@import "stet/look";

@palette { color: #e8853a; gray: warm }

:root { color-scheme: dark; --font-heading: "Iowan Old Style", Palatino, Georgia, serif; }
html, body { height: 100%; overflow: hidden; background: #0d0907; }

/* The canvas lies behind everything, and the sheet is drawn in the room between the two bars. */
main {
  position: fixed;
  inset: 0;
  display: grid;
  grid-template: auto minmax(0, 1fr) auto / minmax(0, 1fr);
  padding: 0.6rem clamp(0.5rem, 2vw, 2rem);
  background: none;
  user-select: none;
}

canvas { position: fixed; inset: 0; z-index: -1; width: 100%; height: 100%; max-width: none; touch-action: none; cursor: crosshair; }
canvas { transition: opacity 0.4s; }
canvas:focus-visible { outline: 2px solid #a87a3a; outline-offset: -2px; }
canvas.changing { opacity: 0; }
#room { display: grid; place-items: center; pointer-events: none; }

header { display: flex; align-items: center; gap: 0.2rem 1.2rem; }
.switches { display: flex; gap: 0.2rem; }
h1 { margin: 0; font-size: 1.45rem; font-weight: 500; color: #f3dfc1; white-space: nowrap; }

.caption { flex: 1; margin: 0; overflow: hidden; white-space: nowrap; text-overflow: ellipsis; color: #c9b394; }
.caption b { margin-inline-end: 0.6rem; font-weight: 500; color: #f0a860; }
.tally { margin: 0; white-space: nowrap; font-size: 0.85rem; font-variant-numeric: tabular-nums; color: #c9b394; }
.sheets [role=menuitem] { padding-block: 0.35rem; line-height: 1.3; }
.sheets small { display: block; }
.sheets h2 { margin: 0.3rem 0 0; padding: 0.5rem 0.5rem 0.2rem; border-top: 1px solid var(--border); font-size: 1rem; font-weight: 500; color: #f0a860; }
.help p { color: var(--foreground); }
.help h2 { outline: none; }

main > footer { display: flex; flex-wrap: wrap; justify-content: center; align-items: center; gap: 0.4rem 1.6rem; }

.draft { display: flex; align-items: center; gap: 0.7rem; }
.draft label { gap: 0; width: 10rem; font-weight: 400; color: var(--muted-foreground); }
.draft b { font-weight: 500; color: var(--foreground); }

.dial {
  width: 2.8rem;
  height: 2.8rem;
  border: 2px solid #a87a3a;
  border-radius: 50%;
  background: radial-gradient(#2b2119, #14100c);
  cursor: grab;
  touch-action: none;
}

.dial > svg { display: block; fill: none; stroke: #a9d4ee; stroke-width: 1.1; stroke-linecap: round; stroke-linejoin: round; }
.locked .dial { position: relative; border-color: #5d5348; opacity: 1; cursor: not-allowed; }
.locked .dial > svg { stroke: #7d7468; }
.padlock { position: absolute; inset: auto -0.45rem -0.3rem auto; display: grid; padding: 0.2rem; border-radius: 50%; background: #a87a3a; color: #14100c; font-size: 0.7rem; }

/* The hint's height is fixed, so that the sheet doesn't move when its words change. */
.hint { flex-basis: 100%; height: 1lh; margin: 0; text-align: center; font-size: 0.85rem; color: #c9b394; }

@media (width < 40rem) {
  main > footer { column-gap: 0.4rem; }
  h1 { font-size: 1.1rem; }
  header { gap: 0.6rem; }
  .caption { font-size: 0.85rem; }
  .switches { gap: 0; }
  .hint { height: 2lh; font-size: 0.8rem; line-height: 1.25; }
  .draft { gap: 0.4rem; }
  .draft label { width: 5.6rem; font-size: 0.8rem; white-space: nowrap; }
}
