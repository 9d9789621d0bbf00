// Trials, chosen and played with the viewer's own controls.
import test_tabs { becomes_true, css, open_tab, role, wait }
import ../draft { Draft }
import ../inspector { Inspector, NoInspector }
import ../sheet { sheet_of }
import ../test_helpers/benches { OpenBench, bench_in, choose_sheet, open_bench }
import ../test_helpers/games { plain_verdict, winning_presses }
import ../test_helpers/readouts {
  counts, dial_degrees, hint_says, score_in, sheet_title, verdict_text, wait_for_verdict,
}
import ../test_helpers/snapshots { take_snapshot }
import ../trial { Trial }
import ../trial_panel { percent }

with test_tabs, Inspector = NoInspector {}

test "the menu lists the trials under their own heading, and N goes round them" {
  tab = open_tab("/")
  tab.click("Fresh sheet")
  expect tab.is_visible(role(:group, "Trials"))
  expect tab.count(css(".sheets [role=group] [role=menuitem]")) == 4
  tab.click("Crosswind")
  for title in ["Crosswind", "Firebreak", "Stepping stones", "Needle's eye", "Crosswind"] {
    wait(1s)
    expect sheet_title(tab) == title
    tab.press("n")
  }
}

test "a trial is laid cold, and E gives the same fire in any window" {
  set_time_limit(20m)
  fires = [(1280, 800), (375, 667)].map(window => {
    tab = open_bench("Firebreak", window: window).tab
    expect take_snapshot().cells.all(here => here.heat == 0)
    tab.press("e")
    pressed_at = Inspector.hear_tick.calls.size
    wait(2s)
    fire = take_snapshot()
    tab.close()
    (fire.ticks - pressed_at, fire.cells)
  })

  expect fires[0].1.size == 160 * 160 and fires[0].1[40 * 160 + 140].is_char()
  expect fires[0].0 == fires[1].0
  expect fires[0].1 == fires[1].1
}

test "the counts follow the tools, and R or a lost GPU supplies the trial afresh" {
  set_time_limit(20m)
  bench = open_bench("Needle's eye")
  tab = bench.tab
  for way in ["r", "lost"] {
    expect counts(tab) == ["0 of 2", "2", "4"]
    tab.press("2")
    bench.dab(0, 0)
    tab.press("3")
    bench.drag(from: (0, 40), to: (20, 40))
    tab.press("4")
    bench.drag(from: (0, 0), to: (0, 40))
    expect counts(tab) == ["0 of 2", "1", "1"]
    if way == "r" { tab.press("r") } else { tab.lose_gpu(missing_for: 1s) }
    wait(if way == "r" { 600ms } else { 2500ms })
  }

  expect counts(tab) == ["0 of 2", "2", "4"] and sheet_title(tab) == "Needle's eye"
  tab.press("e")
  expect wait_for_verdict(tab) == "You lost. A flower burned."

  tab.press("1")
  expect hint_says(tab, "This try is over.")
  tab.click("Try again")
  wait(600ms)
  expect verdict_text(tab) == "" and counts(tab) == ["0 of 2", "2", "4"]
  expect tab.is_focused(css("canvas")) and tab.count(role(:button, "Try again")) == 0
}

// ## Whole games

fn prepare_to_win(bench: OpenBench, trial: Trial) {
  for (tool, path) in winning_presses(trial) {
    bench.tab.press("{Int(tool) + 1}")
    (from, to) = (path[0] - 80, path[path.size - 1] - 80)
    bench.drag(from: (F64(from.x), F64(from.y)), to: (F64(to.x), F64(to.y)))
  }

  if trial.is_draft_locked { return }
  bench.tab.type("Draft strength", "55")
  while dial_degrees(bench.tab) != 135 { bench.tab.press_in(css(".dial"), "right") }
}

test "each trial is lost if it's only lit, and can then be won" {
  set_time_limit(20m)
  trial = each(Trial.all)
  bench = open_bench(trial.title)
  tab = bench.tab
  tab.set_frame_rate(30)
  tab.press("e")
  expect wait_for_verdict(tab)
    == if trial.flowers().is_empty() {
      "You lost. The fire went out with a ring still to reach."
    } else {
      "You lost. A flower burned."
    }

  tab.click("Try again")
  wait(600ms)
  prepare_to_win(bench, trial)
  tab.press("e")
  expect wait_for_verdict(tab).starts_with("You won.")
  expect counts(tab)[0] == "{trial.rings().size} of {trial.rings().size}"

  tab.click("Next trial")
  wait(600ms)
  expect sheet_title(tab) == trial.next().title and verdict_text(tab) == ""
}

// The CPU takes over from the GPU's cells once the drill has lifted, and a plain judge watches it.
test "the score is the winning tick's at any frame rate, shows within a second, and then stands" {
  set_time_limit(20m)
  bench = open_bench("Firebreak")
  tab = bench.tab
  laid = take_snapshot()
  prepare_to_win(bench, :firebreak)
  tab.set_frame_rate(each(15, 60, 144))
  tab.press("e")
  wait(2s)
  lit = take_snapshot()
  verdict = wait_for_verdict(tab)
  shown_at = Inspector.hear_tick.calls.size

  var sheet = sheet_of(160, lit.cells), tick = lit.ticks
  while plain_verdict(:firebreak, laid.cells, sheet.cells(), false) is none {
    for _ in 0..4 { sheet.step(Draft { across: 512 }) }
    tick += 1
  }

  expect plain_verdict(:firebreak, laid.cells, sheet.cells(), false) is some(:won(score))
    and percent(score) == score_in(verdict)
  expect tick <= shown_at <= tick + 60

  // The fire goes on to burn a flower.
  tab.set_frame_rate(15)
  wait(12s)
  expect plain_verdict(:firebreak, laid.cells, take_snapshot().cells, false) == :flower_burned
  expect verdict_text(tab) == verdict
}

test "README.md's example wins Firebreak" {
  set_time_limit(20m)
  bench = open_bench("Firebreak")
  bench.tab.set_frame_rate(30)
  bench.tab.press("2")
  bench.drag(from: (-4, -23), to: (80, -23))
  bench.tab.press("e")
  wait(7s)
  expect "19.0%" <= score_in(verdict_text(bench.tab)) <= "27.0%"
}

test "the keys alone can choose a trial, win it and go on to the next" {
  set_time_limit(20m)
  tab = open_bench("Crosswind").tab
  for key in ["enter", "end", "up", "up", "enter"] { tab.press(key) }
  wait(600ms)
  expect sheet_title(tab) == "Firebreak"

  // An arrow moves the hand by about four cells, from the middle of the sheet.
  while not tab.is_focused(css("canvas")) { tab.press("shift+tab") }
  tab.press("2")
  for _ in 0..4 { tab.press("up") }
  for _ in 0..19 { tab.press("right") }
  tab.key_down("space")
  for _ in 0..20 { tab.press("left") }
  tab.key_up("space")
  tab.press("e")
  expect wait_for_verdict(tab).starts_with("You won.")

  while not tab.is_focused("Next trial") { tab.press("tab") }
  tab.press("enter")
  wait(600ms)
  expect sheet_title(tab) == "Stepping stones" and tab.is_focused(css("canvas"))
}

test "the tour leaves a lost trial alone, and nothing of the trials is left on the other sheets" {
  set_time_limit(20m)
  tab = open_bench("Crosswind", window: (260, 480)).tab
  tab.set_frame_rate(15)
  tab.press("e")
  lost = wait_for_verdict(tab)
  wait(9s)
  expect sheet_title(tab) == "Crosswind" and verdict_text(tab) == lost

  for title in ["Firebreak", "Stepping stones", "Needle's eye", "Crosswind"] {
    tab.press("n")
    wait(1s)
    expect sheet_title(tab) == title and verdict_text(tab) == ""
    expect take_snapshot().cells.all(here => here.heat == 0 and here.fuel >= 800)
  }

  choose_sheet(tab, "Wet maze")
  expect tab.count(css(".brief, .outcome")) == 0
  expect becomes_true(120s, () => sheet_title(tab) == "Lace")

  // Lace has the whole room again.
  wait(200ms)
  lace = bench_in(tab)
  tab.type("Draft strength", "90")
  for (key, y) in [("2", -60.0), ("3", -30.0), ("3", 30.0)] {
    tab.press(key)
    lace.drag(from: (-60, y), to: (60, y))
  }

  tab.press("1")
  lace.press_at(-40, 60)
  wait(500ms)
  seen = take_snapshot()
  (middle, width) = (seen.cells.size / seen.width / 2, seen.width)
  expect F64(width) == lace.width and F64(seen.cells.size / width) == lace.height
  expect seen.cells[(middle + 60) * width + width / 2 - 40].heat > 0
  expect seen.cells[(middle - 60) * width + width / 2 + 60].water > 0
  expect seen.cells.count(here => here.is_under_hole) > 24
  expect tab.value("Draft strength") == "90"
}
