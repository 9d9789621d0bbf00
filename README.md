# Embers Short of Air

A sheet of paper smolders under glass. There's too little oxygen for a flame, so the glowing edge
splits into fingers that compete for it. A strong draft gives one broad front, and a faint one
leaves a lace of char. It's written in Stet, and needs a browser that has WebGPU.

    stet run                # serves it at http://127.0.0.1:8080
    stet prove && stet test # the page's tests use a software GPU, and take a few minutes
    stet test --scripts     # also plays the built page in a Chromium that runs in real time

## What you can do
- **Drill.** Hold the bow drill on the paper, and rub to and fro to light it sooner.
- **Set the draft** with the slider and the dial. Embers crawl into it, so it steers them.
- **Paint water,** which stops embers until it dries, in about four minutes. Nothing that's damp
  glows. Water also quenches the afterglow in fresh char, and drying it doesn't bring that back.
- **Prick air holes,** which feed them. The cloth takes away water and holes.
- **Take back** your latest stroke of water or holes, with the button or Z.
- **Show the oxygen** as a contour map, or **dim the lamp** and watch by firelight.
- **Take a fresh sheet.** One is blank, and seven are prepared and lit for you. When one of those
  burns out, the next is laid, unless you've worked on it by pressing on the bench, pressing E, or
  setting the draft's strength or direction.
- **Use only the keys.** Tab to the sheet, move the tool with the arrows, and press it with Space.
  `?` lists the rest.
- **Play a trial,** from the same menu.

## Taking back a stroke
A stroke runs from press to lift, and a dab or a prick is one too. Taking it back plugs the holes
that it made, and leaves each cell the water that it would have had without it. On a trial, you get
back the drops or holes that it cost.

- **Changing the window's size ends any press** where it was, just as if you'd lifted. The tool does
  nothing more until you press afresh, and E's drill carries on.
- **There's one step back,** on the same sheet or try. A stroke that cost nothing and changed nothing
  doesn't count. What a prepared sheet paints or pricks for itself is never taken back.
- **Pressing the cloth** anywhere makes your latest stroke final.
- **On a trial, a stroke is also final once the fire has used it:** when some of the water that it
  added has boiled, or one of its holes has let in air. Otherwise the same twelve holes could lead the
  fire to each ring in turn. A stroke that's made no difference yet can be taken back while the fire
  burns, and so can any stroke on a study.
- **When it can't be done,** the button is disabled, and Z only has the hint say why. While a tool is
  pressed, the button is disabled and Z does nothing.

The ticket left these open:
- Changing the tool in the middle of a press ends the stroke, as it does for paying. Drilling doesn't
  count as a stroke.
- It doesn't turn back time. What the stroke put out or quenched stays so, and what it fed stays burned.
- The hint says why for five seconds, or until you press or pick a tool.
- The button may be disabled up to a second after the fire has used a stroke, but it goes by the ticks.

## Trials
A trial is a square sheet, with the same paper on every try. It's printed with a start mark, rings
to reach and any flowers to spare, which are only ink. It's laid cold, so you can prepare it.

| Trial | Rings | Flowers | Draft | Drops of water | Holes |
|-|-|-|-|-|-|
| Crosswind | 1 | 0 | Yours, and starts the wrong way | 0 | 0 |
| Firebreak | 1 | 3 | Locked at 100 | 8 | 0 |
| Stepping stones | 3 | 0 | Locked at 0 | 0 | 12 |
| Needle's eye | 2 | 4 | Yours | 2 | 4 |

- **The drill** heats only when it's planted in the start mark, and E drills there. If you miss,
  the hint says where to put it, until you press afresh or press E. Once there's a verdict, the drill's
  hint says that the try is over, even after a miss.
- **A drop** pays for up to 10 cells of one stroke, on or off the paper, and a stroke stops wetting
  where its last drop runs out. Each hole that's made costs one. The cloth gives nothing back.
- **A mark has burned** once any paper inside it has, even slightly.
- **You win** in the tick when the last ring burns, if no flower has. You lose if a flower burns
  sooner or in that tick, or if a ring remains when there's char, nothing glows and nobody is
  drilling. The verdict never changes, and the fire burns on.
- **The score** is the percentage of the sheet that's char in the winning tick, to the nearest
  tenth. The browser keeps the lowest for each trial, if it can.
- **It all stays in view,** with the footer's controls, in any window that's at least 320 by 568 or
  568 by 280.
- **The tour** never lays a trial or takes one away. R, Try again and a lost GPU start it afresh. N
  and Next trial go to the next, and from the last to the first.

The ticket left these open:
- A trial's sheet is 160 cells on a side. A cell is inside a mark if its middle is.
- A drill that's planted at the rim of the start mark heats only the paper inside it.
- A drill that's held outside the start mark doesn't count as drilling, so it can't put off a loss.
  E counts from when it's pressed until its drill has lifted away.
- A stroke is measured to a hundredth of a cell. Lifting or changing the tool ends it, and what's
  left of its last drop is lost.
- After the verdict, the tools still work while the supplies last, and marks that burn still change
  and are counted.
- A best that the browser can't keep lasts until the page is reloaded, and the verdict says that it
  isn't saved. Scores that can't be read count as none.

## Limits
- R, N, the menu, a reload and a lost GPU discard the sheet, with no undo. When the GPU comes back,
  the sheet starts again, just as it does for R, and nothing else is lost.
- On a trial, even a distant hole may be final at once, a few seconds after lighting. Water that only
  the drill has boiled counts as used.
- Pinhole spiral skips holes that would be too near yours, so taking yours back leaves gaps.
- A narrow phone cuts the sheet's name short.
- The darkest scorched paper looks black, though it isn't char and can be lit again.
- A study's sheet is cut to fit the window when it's laid. If the window changes shape, it's scaled, and
  isn't recut.
- A plain function in a type's own file could go around its claims, as by putting back a copy of an
  earlier sheet. So change a type that has claims only by its methods.

## The rules
The sheet is a grid of up to 190,000 cells, which are stepped on the GPU 240 times a second. Each
holds whole numbers of fuel, oxygen, heat and water. A tick is four steps. A study is any sheet that
isn't a trial, and the tour is the prepared ones following each other. A hand is yours, or the unseen
one that prepares a sheet and drills for E.

**Proved, for any cell** (cell.stet):
- Each unit of paper that burns uses exactly 128 units of oxygen.
- A burning cell burns a share of the whole units that its oxygen could pay for. The share is 1/512,
  plus 1/512 for each full 256 of heat above its kindling point, up to 64/512. That's rounded up,
  and is never more than its fuel. More heat or more oxygen never makes it burn less.
- Fuel, oxygen, heat and water never go below zero, and no sum overflows.
- Only burning changes the paper. Char is paper that has gone out with less than 500 of its 1,000 or
  so units.

**Proved, for any sheet and any draft,** of the loops that the GPU runs (sheet.stet, passes.stet):
- A cell glows in a step just when it has fuel, enough oxygen for one unit and more heat than its
  kindling point, and isn't char. That's the oxygen and heat that it has after trading with its
  neighbors, breathing through any hole and boiling off its water.
- Fuel stays put. In a step, a cell loses only what it burns, and char never burns again.
- A cell that's damp at the end of a step didn't glow in it.
- The sheet's total oxygen changes by exactly what burns, what the draft carries across the edges
  and what the holes let in. So with no draft and no holes, it loses just what its paper burns with.
- No tool adds or takes paper or oxygen, or turns char back into paper. Only the drill gives heat.

**Proved, of the world that the page ticks and touches** (world.stet):
- Through any run of ticks and touches, no cell gains paper, char stays just as it is, and the total
  oxygen changes only as above. A touch changes no paper, oxygen or heat until the next tick.
- Whatever glows at the end of a tick is dry, and lost some paper in that tick.
- A sheet that's too cool everywhere to light any paper stays so, and doesn't burn, while no hand
  is drilling and the unseen one has nothing left to do.
- A hole is only made while a hand is pressing the awl.

**Proved, of a trial** (world.stet, referee.stet, ruling.stet, hand.stet, ration.stet, bests.stet,
hint.stet):
- Until there's a verdict, you win in just the tick that leaves every ring burned and no flower, and
  lose in any tick that leaves a flower burned. A mark has burned just when a cell inside it has
  less paper than it was laid with. A verdict never changes.
- Given a tick's count of char, and whether anything glows or drills, the score is the nearest tenth
  and the fire is out just as the rule says. Taking that count is only tested.
- You never have more drops left than the trial gives. Your open holes and those that you have left
  never come to more than it gives. The unseen hand gets neither.
- Of a hand's own moves:
  - Each hole that's made costs one, and a prick that makes none is free.
  - It wets paper only by spending drops. Beginning a stroke takes one, each pays for 10 cells, and
    none is taken before it's needed. Telling where a stroke begins, measuring it, and cutting it
    short where the drops run out are only tested.
  - Only taking back a stroke returns any drops or holes.
  - The drill heats only while it's planted in the start mark, and only cells inside it. That the
    first glow is inside it too is only tested, since heat spreads.

  That nothing else wets or heats the paper, or refills your supplies, is only tested.
- Asking the unseen hand for an ember ends a missed drill, and only a touch can bring one back. The
  drill's hint says that the try is over just when it's told that there's a verdict. That E asks, and
  that the page tells the hint and shows it, is only tested.
- A locked draft's setting never changes. Studies have no limit on water or holes, and no verdict.
- Recording a verdict leaves the trial's best as its lowest win, and changes no other trial's.

**Proved, of taking back** (world.stet, hand.stet, sheet.stet, cell.stet, ration.stet):
- Taking back removes no water or hole that was there before your latest stroke, or that the unseen
  hand has added since. It removes all that's still counted as the stroke's. That the stroke's water
  and holes stay counted as its own while time passes is only tested.
- In a cell that two strokes have wetted, the earlier water dries and boils as it would alone.
- A stroke that isn't final can be taken back just when no tool is pressed. A refusal changes no cell
  and no supply.
- After taking back, after the cloth and on a new sheet, there's nothing to take back until you press
  the water or the awl again. It's only tested that a press begins a new stroke just when it first
  costs or changes something, that it never revives an old one, and that a stroke is only made final
  by the cloth or a trial's fire.
- You get back the drops that you had before the last stroke that cost anything, and one hole for
  each that's no longer drawn.
- A stroke is marked as used when its water takes heat or its hole lets in air, and time never clears
  the mark. That nothing else marks it, and that a trial refuses just the marked ones, is only tested.

The compiler checks that the page's frame loop can't make a new world or sheet, or copy its world.

**Proved, of which sheet is on the bench** (agenda.stet):
- The tour never takes away a sheet that you've worked on, or overrides one that you've chosen. It
  never lays a trial, or takes one away.
- The verdict that the page holds for a try never changes, and one that's labeled as another try's is
  ignored.
- Pressing, asking for an ember and setting the draft each count as working on it, and nothing else
  does. Which controls do those things is only tested.
- However a sheet is laid, it starts with the draft that its plan begins with, and with none of the
  last one's touches, tally or verdict. What each plan's draft is, and measuring the window to see
  whether a study's is turned on its side, are only tested.
- After that, only you and the sheet's plan change its draft, and the plan stops once you've steered.
  Setting the strength leaves the direction alone, and the other way round.

**Where the proofs stop:**
- They're about the calls that return. Only the code in cell.stet, sheet.stet, passes.stet,
  referee.stet and ruling.stet is proved not to panic.
- The claims on Cell, Sheet, World and Agenda cover each of their methods, even one that's added
  later, but not plain functions (see Limits).
- They don't cover what the page passes in. That the cells feel the draft that's on the dial, or the
  locked one, and that the touches are yours, is only tested.
- How fast oxygen and heat pass between cells is worked out by two functions that the claims share
  with the code. It's proved that the oxygen which one cell loses its neighbor gains, but the rates,
  like those of cooling and drying, are only tested. So is how much heat burning gives.
- A hole, to the proofs, is a cell that's marked as one. That those are the holes which are drawn is
  only tested.
- They trust Stet's experimental model of a GPU, the browser and the driver.

**Only tested:**
- That the GPU's cells are exactly the CPU's. A page test replays three seconds of fire, water and
  holes on the CPU, under a draft that turns right round, and compares every cell. Fresh paper and
  the tools' reach are worked out in floats, so those may differ a little from one GPU to another.
- That the tally, the hints, the tour, the verdict and Take back all work after a lost GPU. Scripts
  in test/ crash a real browser's GPU again and again, while each kind of read is waiting.
- That changing the window ends a press, and never paints, pricks, wipes or spends anything.
- That there are 240 steps a second, how large a sheet is, and that a new one is cold and unburned.
- That a strong draft gives a broad front and a faint one gives fingers, that embers crawl into the
  draft, and that they suffocate in still air.
- That two cells trade heat without losing any.
- Where the tools act, how soon the drill lights, the prepared sheets, the tally and the controls,
  including when a fresh sheet is laid.
- That each trial is lost if it's only lit, and can be won with the viewer's own controls. The tests
  play all eight games on the page, and again on the CPU beside a plain judge of every tick. Fire is
  chaotic, so that doesn't cover every way of lighting it, or a GPU whose paper differs a little.
- That a trial's referee has its marks and paper, that its fire is the same in any window, and that
  its score is the same as the CPU's at 15, 60 and 144 frames a second.
- A trial's counts, hints, verdict and saved scores as the page shows them.
- That a trial's aim, counts, verdict and buttons, and the footer's controls, are in view and
  uncovered. That's tried in some 400 windows by touch and by mouse, but only in one font.
- Take back's button, key and hints, and that the button fits. Taking back is also compared with a
  plain model that keeps a copy of the sheet.
- The picture. Tests look in it for the paper, wood, screws, embers, afterglow, char, smoke, sparks,
  motes, water, holes, drills, brush outline, oxygen map and a trial's marks.
- That what's been wetted is dark in the picture from the next frame on, even if it's wiped at once.

The afterglow in fresh char, the smoke, the sparks and the motes are only drawn. They use no
oxygen and light nothing. The page has only been run on a software GPU, so its frame rate on a
real one hasn't been measured.

## What the brief left open
- The glass is sealed at its edges, but for the draft. So in still air, every fire goes out.
- The draft takes a second or so to follow the dial, since a broad front that lost its air all at
  once would suffocate before it could split.
- Brown, scorched paper isn't char, and can be lit again.
- Touching or steering a sheet keeps it even once the tour has begun to fade it, but not if you
  chose the change. Neither counts for the next sheet, unless you carry on once that's been laid.
  Steering then changes only the control that you're working, and an arrow key counts from the new
  sheet's own setting.
- A study that works the dial doesn't keep its sheet. Nor does giving a control the focus, picking a
  tool, pressing Z, or using the oxygen map, the lamp or the help.
- Holding down a shortcut, or the space bar, is the same as pressing it once.

## The code
It's all in site/src.

| | |
|-|-|
| The rules | cell, sheet, passes and draft |
| Their proofs | trio says what a pass has to do to each cell, and ledger adds up the oxygen |
| What happens | world, hand, drill, stroke, latest, plan, study, attendant and tally |
| The trials | trial, mark, ration, referee, ruling and bests |
| The picture | picture, layers, lighting, paper, bench, haze, air, sparks, rings, ink and drill_shape |
| The page | app, controls, agenda, tour, attempt, hint, grip, commands, arrows, measure, and the views that app draws. inspector lets a test read the GPU's cells |

The page uses Stet's look, icons, menus, tooltips, dialog and shortcuts. It leaves out
extra/zoomable and extra/gestures, since the whole sheet is always in view and a drag belongs to the
tool. Stet has no dial, so that's written by hand. A trial's verdict isn't a dialog or a toast, since
those would cover the lace, and a toast has only one button.
