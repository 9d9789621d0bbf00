# Reviews

## 2027-01-09, of e73a0cc
One bug was found.

### Bug: after a lost GPU, the tour can stop for good
**Input.** Serve the built page, and open it in Chromium with a software GPU, in a window of 300 by
460. Choose Still air, and touch nothing. Four to eight seconds later, crash the GPU's process
once, with the DevTools command `Browser.crashGpuProcess`. Wait.

**The right answer.** README.md says that when the GPU comes back, "the sheet starts again, just as
it does for R", and that when a prepared sheet burns out, "the next is laid". So the fire should go
out, the hint should say so, and Wet maze should follow. With no crash, that took 56 seconds.

**What it did.** In 4 of 8 tries, the GPU came back and the sheet was laid again, but the tally
("Char … · Fresh air …") was gone from the page. In the tries that were followed further:
- The fire burned out, but the hint never said so, and it was still Still air after 130 seconds.
- Taking another sheet didn't bring the tally back. Nothing warned that anything was wrong.
- On Stepping stones, with a prick beside the start mark and then E, Take back was still enabled 15
  seconds later, though Z then refused because the fire had used the stroke. README.md allows it a
  second.

It depends on the moment of the crash, and may be rarer on a fast GPU. A test's `tab.lose_gpu` didn't
show it in 34 tries.

### For the owner to decide
- **On a lit trial, a slip with the awl soon can't be taken back, however far it is from the fire.**
  This is README.md's open question, and the ticket says "on any sheet". On Stepping stones, press E,
  and eight seconds later prick a corner, about 105 cells from the start mark. Z is refused 40 ms
  later, and the hole is spent. A corner hole that's made before E is final within seven seconds.
- **A stroke can be final before there's any fire.** On Firebreak, dab the start mark, hold the drill
  there for 0.7 seconds, and press Z. Nothing has glowed or charred, but the drop is spent, and the
  hint says "The fire has used your latest stroke". That follows README.md, since some water boiled.
- **Taking back can leave gaps in Pinhole spiral.** Drag the awl across it before it has pricked its
  own holes, and press Z once it has. It had 78 holes in place of 83, since it skips those that would
  be too near yours.

### Also tried, with nothing wrong
- Random strokes, wipes, Z and R on the GPU, on a study and a trial, with each Z compared cell by cell
  with an earlier copy. One long drag of holes on the largest sheet, taken back.
- Z with Caps Lock, and behind the help. Opening the help in the middle of a stroke, lifting over the
  footer, two fingers, and a cancelled touch.
- Better and worse wins with the storage full and then freed, and scores saved from outside the page.
- The controls in 20 windows from 280 to 2,560 pixels wide, by mouse and by touch. At 280, which is
  narrower than any ticket asks, a touch screen's top buttons run past the edge.
- Drilling at the middle and the rim of each start mark, wet and dry. The first glow was always inside.
- Every prepared sheet at three sizes. Each lit, and burned out.

### What's called proved
In a scratch copy, all 168 claims were still proved with these slips. None is in the program, and
README.md now says that these parts are only tested.
- The cloth refills a trial's drops, and the drill heats outside the start mark (World.touch and tick).
- The cells feel the draft that's passed to a tick, though the trial's is locked (World.tick).
- A new dab is paid for out of the last stroke's drop (Hand.pay_for_water).
- Drilling makes a study's stroke final, and pressing the awl reopens one after the cloth (World.touch).
- Each step makes the latest stroke's water and holes permanent, or marks every cell used (Cell.cool).

## 2027-01-09, of 6e56b15
This looked where the review above didn't. The code is the same, so that bug is still open. Two more
were found, both small, in the built page in Chromium with a software GPU.

### Bug: steering while a sheet is laid gives it half of the last sheet's draft
**Input.** Choose Needle's eye, whose draft is 70 at 135°. Press N, and at once drag the strength
slider, keeping it moving for a second, until Crosswind is on the bench. Never touch the dial.

**The right answer.** The dial is at Crosswind's own 0°. README.md says that Crosswind "starts the
wrong way", and calls it proved that a new sheet "sets its own draft". The dial is at 0° if the slider
is moved only during the fade, or only once the sheet is there.

**What it did.** The dial stayed at 135°, in 6 of 6 tries. That leads the ember straight to the ring.
With the strength at 55, E then won Crosswind and saved a best of 29.4%, with the dial never turned.
- R does it too, in 6 of 6 tries. On Crosswind, turn the dial, press R, and hold the right arrow on
  the slider for a second. The new try has the old try's direction.
- So do studies, in 3 of 3. On Still air, press N, and hold the right arrow on the dial for a second.
  Wet maze has a strength of 0 in place of its 30.

It isn't just a slow GPU: with the GPU's work cut short from outside, to get 60 frames a second, it
showed in 10 of 10 tries. A test's tab didn't show it in 35, so use a browser that runs in real time.

### Bug: in one size of window, the footer covers Try again and Next trial
**Input.** Use an emulated touch screen and a window of 780 by 280, which is about what a phone of 360
by 780 leaves on its side, under a browser's bars. Choose Stepping stones, press E, and wait to lose.
Tap the middle of Try again.

**The right answer.** The trial starts afresh, and both buttons can be read. README.md says that a
trial's hints and verdict fit.

**What it did.** The tap did nothing. The hint is printed across both buttons' labels, and the tools
cover their lower edge. Only 9 of Try again's 44 pixels of height take a tap, or 19 in a window 290
high and 29 in one 300 high. It's the same at 770 wide, and right at 760 or 800 wide, or 320 high.

### For the owner to decide
- **Resizing the window under a pressed tool draws a stroke.** On Firebreak at 375 by 667, rest a
  finger with the water on the middle of the sheet, and turn the window to 667 by 375. The other 7
  drops are all spent, though the finger never moved. Z gave them back. A real phone may cancel the
  touch as it turns, but a mouse that was held through a resize lost 3 drops too.
- **The hint about a missed drill outlasts the try.** On Firebreak, tap the drill outside the start
  mark, and press E as the hint says. Six seconds after the verdict, it still says "Plant it on the red
  flame, or press E", and not that the try is over.
- **A small phone hides the sheet's name.** On a touch screen 320 wide, Stepping stones shows as "S…".
  It's still cut short at 390.

### Also tried, with nothing wrong
- Typing N, R, E, L and Z in the open menu, and closing the menu or the help by a click on the bench.
  None spent a drop or discarded the sheet. The menu and the help at 320 by 568 and 667 by 375.
- Two windows winning Firebreak at the same time, which kept the lower score. Leaving the page and
  coming back. A right click in the middle of a stroke.
- Sixty fresh sheets in a row at 1280 by 800, with no error. The GPU's process went from 243 to 292 MB.
- On the CPU, each trial lit by 14 lengths of drilling, from too short to ample. None was won or left
  with char and no verdict, and no fire burned on after it was ruled out.
- On the CPU, a wall of water under four drafts, with and without holes across it. Nothing beyond it
  charred in 100 seconds. Every prepared sheet but Still air on four seeds, including 0 and 65,535.
