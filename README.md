# Embers Short of Air

A sheet of paper smolders under glass. There's too little oxygen for a flame, so the glowing edge
splits into fingers that compete for it. A strong draft gives one broad front, and a faint one
leaves a lace of char. It's written in Stet, and needs a browser that has WebGPU.

    stet run                # serves it at http://127.0.0.1:8080
    stet prove && stet test # the page's tests use a software GPU, and take a few minutes

## What you can do
- **Drill.** Hold the bow drill on the paper, and rub to and fro to light it sooner.
- **Set the draft** with the slider and the dial. Embers crawl into it, so it steers them.
- **Paint water,** which stops embers until it dries, in about four minutes.
- **Prick air holes,** which feed them. The cloth takes away water and holes.
- **Show the oxygen** as a contour map, or **dim the lamp** and watch by firelight.
- **Take a fresh sheet.** One is blank, and seven are prepared and lit for you. When one of those
  burns out, the next is laid, unless you've worked on it. `?` lists the keys.

## The rules
The sheet is a grid of up to 190,000 cells, which are stepped on the GPU 240 times a second. Each
holds whole numbers of fuel, oxygen, heat and water.

**Proved, for any cell** (cell.stet):
- Each unit of paper that burns uses exactly 128 units of oxygen.
- Fuel, oxygen, heat and water never go below zero, and no sum overflows.
- A cell glows just when it has fuel, enough oxygen for one unit and more heat than its kindling
  point, and isn't char. Char is paper that has gone out with less than 500 of its 1,000 or so units.

**Proved, for any sheet,** of the loops that the GPU runs (sheet.stet):
- Fuel stays put. In a step, a cell loses only what it burns.
- Char never burns again. No tool adds or takes paper, or turns char back into paper.
- A cell that's damp at the end of a step didn't glow in it.
- With no draft and no air holes, the sheet loses exactly the oxygen that its paper burns with.

The proofs trust Stet's experimental model of a GPU, the browser and the driver. With a draft or a
hole, the rules for each cell still hold, but nothing is proved about the sheet's total oxygen.

**Only tested:**
- That a strong draft gives a broad front and a faint one gives fingers, that embers crawl into the
  draft, and that they suffocate in still air.
- That two cells trade heat without losing any, and what the draft and the holes let in.
- Where the tools act, how soon the drill lights, the prepared sheets, the tally and the controls.
- The picture. Tests look in it for the paper, wood, screws, embers, afterglow, char, smoke, sparks,
  motes, water, holes, drills, brush outline and oxygen map.

The dull red afterglow in fresh char, the smoke, the sparks and the motes are only drawn. They use
no oxygen and light nothing. The page has only been run on a software GPU, so its frame rate on a
real one hasn't been measured.

## What the brief left open
- The glass is sealed at its edges, but for the draft. So in still air, every fire goes out.
- The draft takes a second or so to follow the dial, since a broad front that lost its air all at
  once would suffocate before it could split.
- Brown, scorched paper isn't char, and can be lit again.
- A sheet is cut to fit the window when it's laid, and is only scaled after that. If the browser
  takes its GPU away, the sheet starts again.

## The code
It's all in site/src.

| | |
|-|-|
| The rules | cell, sheet, passes and draft. ledger has the lemmas about the total oxygen |
| What happens | world, hand, drill, stroke, study, attendant and tally |
| The picture | picture, layers, lighting, paper, bench, haze, air, sparks, rings and drill_shape |
| The page | app, controls, tour, commands, and the views that app draws |

The page uses Stet's look, icons, menus, tooltips, dialog and shortcuts. It leaves out
extra/zoomable and extra/gestures, since the whole sheet is always in view and a drag belongs to the
tool. Stet has no dial, so that's written by hand.
