# Reviews

## 2027-01-09, of e73a0cc
One bug was found.

### Bug: after a lost GPU, the tour can stop for good
**Input.** Serve the built page, and open it in Chromium with a software GPU, in a window of 300 by
460. Choose Still air, and touch nothing. Four to eight seconds later, crash the GPU's process
once, with the DevTools command `Browser.crashGpuProcess`. Wait.

**The right answer.** README.md says that when the GPU comes back, "the sheet starts again, just as
it does for R", and that when a prepared sheet burns out, "the next is laid". So the fire should go
out, the hint should say so, and Wet maze should follow. With no crash, that took 56 seconds.

**What it did.** In 4 of 8 tries, the GPU came back and the sheet was laid again, but the tally
("Char … · Fresh air …") was gone from the page. In the tries that were followed further:
- The fire burned out, but the hint never said so, and it was still Still air after 130 seconds.
- Taking another sheet didn't bring the tally back. Nothing warned that anything was wrong.
- On Stepping stones, with a prick beside the start mark and then E, Take back was still enabled 15
  seconds later, though Z then refused because the fire had used the stroke. README.md allows it a
  second.

It depends on the moment of the crash, and may be rarer on a fast GPU. A test's `tab.lose_gpu` didn't
show it in 34 tries.

### For the owner to decide
- **On a lit trial, a slip with the awl soon can't be taken back, however far it is from the fire.**
  This is README.md's open question, and the ticket says "on any sheet". On Stepping stones, press E,
  and eight seconds later prick a corner, about 105 cells from the start mark. Z is refused 40 ms
  later, and the hole is spent. A corner hole that's made before E is final within seven seconds.
- **A stroke can be final before there's any fire.** On Firebreak, dab the start mark, hold the drill
  there for 0.7 seconds, and press Z. Nothing has glowed or charred, but the drop is spent, and the
  hint says "The fire has used your latest stroke". That follows README.md, since some water boiled.
- **Taking back can leave gaps in Pinhole spiral.** Drag the awl across it before it has pricked its
  own holes, and press Z once it has. It had 78 holes in place of 83, since it skips those that would
  be too near yours.

### Also tried, with nothing wrong
- Random strokes, wipes, Z and R on the GPU, on a study and a trial, with each Z compared cell by cell
  with an earlier copy. One long drag of holes on the largest sheet, taken back.
- Z with Caps Lock, and behind the help. Opening the help in the middle of a stroke, lifting over the
  footer, two fingers, and a cancelled touch.
- Better and worse wins with the storage full and then freed, and scores saved from outside the page.
- The controls in 20 windows from 280 to 2,560 pixels wide, by mouse and by touch. At 280, which is
  narrower than any ticket asks, a touch screen's top buttons run past the edge.
- Drilling at the middle and the rim of each start mark, wet and dry. The first glow was always inside.
- Every prepared sheet at three sizes. Each lit, and burned out.

### What's called proved
In a scratch copy, all 168 claims were still proved with these slips. None is in the program, and
README.md now says that these parts are only tested.
- The cloth refills a trial's drops, and the drill heats outside the start mark (World.touch and tick).
- The cells feel the draft that's passed to a tick, though the trial's is locked (World.tick).
- A new dab is paid for out of the last stroke's drop (Hand.pay_for_water).
- Drilling makes a study's stroke final, and pressing the awl reopens one after the cloth (World.touch).
- Each step makes the latest stroke's water and holes permanent, or marks every cell used (Cell.cool).
