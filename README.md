# Embers Short of Air

This is a web page on which a sheet of paper smolders under glass. There's too little oxygen for a
flame, so the glowing edge splits into fingers that compete for it. You can watch prepared sheets
burn, steer a fire with a draft, water and air holes, or play four trials in which the fire has to
reach some marks and spare others. It's written in Stet, and needs a browser that has WebGPU.

## Running it

    stet run

That serves the page at http://127.0.0.1:8080, where the first sheet lights itself. To win a trial:

1. Open the Fresh sheet menu at the bottom right, and choose Firebreak. The paper has a red flame, a
   blue ring and three pink flowers.
2. Press 2 to pick the water.
3. Point straight above the leftmost flower, a little lower than the flame. Drag from there to the
   paper's right edge, which paints a wall between the flame and the flowers.
4. Press E to light the flame.

The fire runs left along the wall and reaches the ring in about six seconds, or later on a slow GPU.
The page then says "You won.", and that between 19% and 27% of the sheet was char.

These are the checks, with the time that each took on four cores:

    stet prove --thorough            # under a minute
    stet test --thorough --scripts   # about half an hour
    stet test site/src/cell.tests    # one file: seconds for this one, and minutes for a page's

The tests are slow because most of the page's run in Chromium, on a software GPU. They need node too.

## The rules
This is the only place where the rules are written down. The next section says which are proved.

### How paper burns
A sheet is a grid of up to 190,000 cells. Each holds whole numbers of fuel, oxygen, heat and water,
and starts cold and unburned, with 1,000 or so units of fuel. The GPU steps the cells 240 times a
second, and four steps make a *tick*.

- In each step, a cell trades oxygen and heat with its neighbors, breathes through any air hole and
  boils off its water. Its fuel stays put.
- It then glows just if it has fuel, enough oxygen for one unit and more heat than its kindling
  point, and isn't char. Nothing that's damp glows.
- Each unit of paper that burns uses exactly 128 units of oxygen.
- A glowing cell burns a share of the whole units that its oxygen could pay for. The share is 1/512,
  plus 1/512 for each full 256 of heat above its kindling point, up to 64/512. That's rounded up,
  and is never more than its fuel. More heat or more oxygen never makes it burn less.
- Only burning changes the paper. *Char* is paper that has gone out with less than 500 units, and it
  never burns again. Paper that's only scorched can be lit again.
- The glass is sealed at its edges, but for the draft. So the sheet's oxygen changes by exactly what
  burns, what the draft carries across the edges and what the holes let in.

The darkest scorched paper looks black, though it isn't char. The afterglow in fresh char, the smoke,
the sparks and the motes are only drawn, so they use no oxygen and light nothing.

### The tools
- **The drill** lights the paper when you hold it there, and sooner if you rub it to and fro. It's
  the only tool that gives heat. E has an unseen hand, the *attendant*, drill for you.
- **Water** stops embers until it dries, which takes about four minutes. It also quenches the
  afterglow from the next frame on, and drying or wiping it doesn't bring that back.
- **The awl,** whose button says Air holes, pricks holes in the glass, which feed embers.
- **The cloth** takes away water and holes.

No tool adds or takes paper or oxygen. You can also show the oxygen as a contour map, or dim the lamp
and watch by firelight.

A *stroke* of water or holes runs from press to lift, so a dab or a prick is one too, and drilling
isn't. Changing the tool in the middle of a press ends the stroke. Changing the window's size ends
any press where it was, just as if you'd lifted, and the tool does nothing more until you press
afresh. The attendant's drill carries on.

To use only the keys, tab to the sheet, move the tool with the arrows and press it with Space. `?`
lists the other keys. Holding down a shortcut, or the space bar, is the same as pressing it once.

### The draft
The slider sets the draft's strength and the dial its direction, and neither changes the other.
Embers crawl into the draft, so it steers them. A strong one gives one broad front, and a faint one
leaves a lace of char. In still air, every fire goes out.

- The draft takes a second or so to follow the controls, since a broad front that lost its air all
  at once would suffocate before it could split.
- Each sheet is laid from a *plan*, which gives it its own draft. Some plans go on changing that
  until you steer.
- If you're still steering when a sheet is laid, you change only the control that you're working,
  and an arrow key counts from the new sheet's own setting.

### Sheets and the tour
The Fresh sheet menu has four trials and eight *studies*. One study is blank, and the attendant
prepares and lights the other seven. Studies have no limit on water or holes, and no verdict.

- When a prepared study burns out, the *tour* lays the next, unless you've worked on it. The tour
  never overrides a sheet that you've chosen, lays a trial or takes one away.
- You work on a sheet by pressing on the bench, pressing E or setting the draft. Nothing else
  counts: not giving a control the focus, picking a tool, pressing Z, using the oxygen map, the lamp
  or the help, or a plan's working the dial.
- Working on a sheet keeps it even once the tour has begun to fade it, but not if you chose the
  change. It doesn't count for the next sheet, unless you carry on once that's been laid.
- R starts a sheet again, and N goes to the next. These, the menu, a reload and a lost GPU all
  discard the sheet, with no undo. When a lost GPU comes back, the sheet starts again just as it
  does for R, and nothing else is lost.
- A study's sheet is cut to fit the window when it's laid. If the window changes shape, the sheet is
  scaled, and isn't recut. A narrow phone cuts the sheet's name short.

### Trials
A trial is a square sheet, 160 cells on a side, with the same paper on every try. It's printed with
a start mark, rings to reach and any flowers to spare, which are only ink. It's laid cold, so that
you can prepare it.

| Trial | Rings | Flowers | Draft | Drops of water | Holes |
|-|-|-|-|-|-|
| Crosswind | 1 | 0 | Yours, and starts the wrong way | 0 | 0 |
| Firebreak | 1 | 3 | Locked at 100 | 8 | 0 |
| Stepping stones | 3 | 0 | Locked at 0 | 0 | 12 |
| Needle's eye | 2 | 4 | Yours | 2 | 4 |

- **The drill** heats only when it's planted in the start mark, which is where E drills. Even at the
  rim, it heats only the paper inside the mark. If you miss, the hint says where to put it, until
  you press afresh or press E.
- **A drop** pays for up to 10 cells of one stroke, on or off the paper, measured to a hundredth of
  a cell. So even a dab costs one. A stroke stops wetting where the drops run out, and when it ends,
  what's left of its last drop is lost.
- **Each hole** that's made costs one, and a prick that makes none is free. The cloth gives back no
  holes or drops.
- **A mark has burned** once any paper inside it has, even slightly. A cell is inside a mark if its
  middle is.
- **You win** in the tick when the last ring burns, if no flower has.
- **You lose** if a flower burns sooner or in that tick. You also lose if a ring remains when there's
  char, nothing glows and nobody is drilling. A drill that's held outside the start mark doesn't
  count as drilling, and E counts from when it's pressed until its drill has lifted away.
- **The verdict** never changes. The fire burns on, the tools still work while the supplies last,
  and marks that burn still change and are counted. The drill's hint says that the try is over, even
  after a miss.
- **The score** is the percentage of the sheet that's char in the winning tick, to the nearest
  tenth. The browser keeps the lowest for each trial. A best that it can't keep lasts until the page
  is reloaded, and the verdict says that it isn't saved. Scores that can't be read count as none.
- **Try again** does what R does, and **Next trial** does what N does. The first trial follows the
  last.
- **It all stays in view,** with the footer's controls, in any window that's at least 320 by 568 or
  568 by 280.

### Taking back a stroke
Take back, or Z, removes your latest stroke. That plugs the holes that it made, and leaves each cell
the water that it would have had without it. On a trial, you get back the drops or holes that it
cost. It doesn't turn back time, so what the stroke put out or quenched stays so, and what it fed
stays burned.

- There's one step back, on the same sheet or try. A stroke that cost nothing and changed nothing
  doesn't count.
- What the attendant paints or pricks is never taken back. But Pinhole spiral skips holes that would
  be too near yours, so taking yours back leaves gaps.
- Pressing the cloth anywhere makes your latest stroke final.
- On a trial, a stroke is also final once the fire has used it, or the same twelve holes could lead
  the fire to each ring in turn. It's used when one of its holes has let in air, or some of the water
  that it added has boiled, even if only the drill boiled it. A few seconds after lighting, even a
  distant hole may be final at once. Until it's used, a stroke can be taken back while the fire
  burns, and so can any stroke on a study.
- When it can't be done, the button is disabled, and Z only has the hint say why. The hint does so
  for five seconds, or until you press or pick a tool. The button may be disabled up to a second
  after the fire has used a stroke, but the answer goes by the ticks.
- While a tool is pressed, the button is disabled and Z does nothing.

## What's proved, and what's only tested
A proof covers every input, and a test covers just the cases that it tries. A rule is proved only if
it's in the first list.

### Proved
- **Burning.** The six rules listed under "How paper burns" are proved, and no amount goes below
  zero or overflows. The share that burns is proved for any cell, and the rest for any sheet and
  draft, in the loops that the GPU runs. Whatever glows after a tick lost some paper in it. A sheet
  that's too cool to light stays so while nobody drills and the attendant has nothing left to do.
- **The tools.** None changes the paper or the oxygen. Only the drill gives heat, and only in a
  tick. Only a pressed awl makes holes.
- **The draft.** A sheet starts with its plan's draft, which then changes only by your steering, or
  by the plan until you steer. Each control leaves the other alone, and a locked draft never changes.
- **Sheets.** The tour leaves alone trials, your choices and sheets that you've worked on. Just
  pressing, asking for an ember and steering count as work. A new sheet has none of the last one's
  touches, tally or verdict, and ignores a report that's labeled as another's. Studies have no
  limits and no verdict.
- **Verdicts.** Marks burn, you win and a flower loses just as the rules say, and a verdict never
  changes. The score and the fire's going out follow rightly from a tick's count of char, glow and
  drilling. Recording a verdict leaves the trial's best as its lowest win, and changes no other's.
- **Supplies.** You never have more drops than the trial gives, or more holes, open and unspent
  together. The attendant has neither. A hand pays one for each hole that it makes, and wets paper
  only by spending drops, at 10 cells each and no sooner than it has to. Of all that a hand does,
  only taking back returns any.
- **The start mark.** A hand's drill heats only when it's planted there, and only cells inside it.
  Asking for an ember ends a missed drill, and only a touch brings one back. The drill's hint says
  that the try is over just when it's given a verdict.
- **What's taken back.** All that's still counted as the stroke's goes, and no earlier water or
  hole, or any of the attendant's. Earlier water dries and boils as it would alone. You get back
  the drops that you had before the last stroke that cost anything, and each hole that's plugged.
- **When it's taken back.** A stroke that isn't final can be taken back just when no tool is pressed,
  and a refusal changes no cell or supply. After taking back, the cloth or a new sheet, there's none
  until you press the water or the awl. A stroke is marked as used when its water takes heat or its
  hole lets in air, and time never clears the mark.

The compiler also checks that the frame loop can't make a new world or sheet, or copy its world.

### Only tested
- **Burning.** Tests cover the rates of spreading, cooling and drying, the heat that burning gives,
  and that trading loses none. They cover a new sheet's size and state, and the steps in a second.
- **The tools.** Tests cover where they act, how soon the drill lights, and what changing the window
  does to a press. They check that the world's touches are yours, and that the drawn holes are the
  real ones.
- **The draft.** Tests cover what it does to a fire, each plan's own draft, how a study's is turned
  for an upright window, and that the cells feel the one that's set or locked.
- **Sheets.** Tests cover the prepared studies, the tally, when a fresh sheet is laid, and which
  controls count as work.
- **Verdicts.** Tests cover the tick's count, and that the referee has the trial's marks and paper.
  They find the same fire in different windows, and the same score at 15, 60 and 144 frames a second.
  Each trial is lost by only lighting it, and then won, on the page and on the CPU beside a plain
  judge. Fire is chaotic, so that doesn't cover every way of lighting it.
- **Supplies.** Tests cover where a stroke begins, how long it is and where it's cut short, and that
  nothing else wets the paper or refills your supplies.
- **The start mark.** Tests check that nothing else heats the paper, that the first glow is inside
  the mark, and that E asks for an ember.
- **What's taken back.** Tests compare it with a plain model, and check that a stroke's water and
  holes stay counted as its own while time passes.
- **When it's taken back.** Tests check that a press begins a new stroke just when it first costs or
  changes something, and never revives an old one. They check that only the cloth or a trial's fire
  makes one final, that nothing else marks one as used, and that a trial refuses just those.
- **The GPU.** A test replays three seconds of its fire on the CPU, and compares every cell. Scripts
  crash a real browser's GPU while each kind of read is waiting, and check that the page recovers.
- **The page.** Tests read back its controls, counts, hints, verdict and saved scores, and look in
  the picture for each thing that's drawn. They try a trial's layout in some 400 windows, by touch
  and by mouse, but only in one font.

### Where the checks stop
- The proofs are about calls that return. Only cell.stet, sheet.stet, passes.stet, referee.stet and
  ruling.stet are proved not to panic.
- They don't cover what the page passes in. They trust Stet's experimental model of a GPU, the
  browser and the driver.
- The claims on Cell, Sheet, World and Agenda cover each of their methods, even one that's added
  later. But a plain function in a type's own file could go around them, as by putting back a copy
  of an earlier sheet. So change a type that has claims only by its methods.
- The claims share with the code the two functions that say how fast oxygen and heat pass between
  cells. So they show that a cell gains the oxygen that its neighbor loses, but not how much.
- Fresh paper and the tools' reach are worked out in floats, so they may differ a little from one
  GPU to another, and so may a trial's outcome.
- The page has only been run on a software GPU, so its frame rate on a real one hasn't been measured.

## The code
It's all in site/src. Start with cell.stet for the rules of burning, world.stet for what happens on
the bench, and frames.stet for the loop that joins the world to the page.

| Part | Files |
|-|-|
| Burning | cell, sheet, passes and draft |
| Its proofs | trio says what a pass has to do to each cell, and ledger adds up the oxygen |
| The world | world, hand, drill, segment, stroke_status, attendant, plan, study and tally |
| Trials | trial, mark, ration, referee, ruling and bests |
| The picture | picture, layers, lighting, bench, paper, haze, air, sparks, ink, drill_shape, hole_shape and brush |
| The page's loop | app, frames, pacer and measure. inspector lets a test read the GPU's cells |
| What the page knows | agenda has the rules, and session holds the one Agenda. tour asks for the next study, and saved_bests keeps the scores |
| From the viewer | controls, viewer_hand, grip, arrows, commands and take_back |
| From the world | news lists what it can report, and reports sends that |
| The views | heading, hint, help, tool_picker, draft_controls, sheet_menu and trial_panel |

| Tests | What's there |
|-|-|
| site/src/*.tests | Tests that run on the CPU with no page, each beside the file that it's named for |
| site/src/page_tests/ | Tests that open the page, in a file for each subject, such as hand, tour or layout |
| site/src/test_helpers/ | What tests share. Only `cell_of` and `sheet_of` are elsewhere, in cell.tests and sheet.tests, since they set private fields |
| test/ | Scripts that play the built page in a Chromium that runs in real time. They're skipped without one |

The page uses Stet's look, icons, menus, tooltips, dialog and shortcuts. It leaves out
extra/zoomable and extra/gestures, since the whole sheet is always in view and a drag belongs to the
tool. Stet has no dial, so that's written by hand. A trial's verdict isn't a dialog or a toast, since
those would cover the lace, and a toast has only one button.
