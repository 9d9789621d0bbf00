import test_tabs { BrowserTab, css, open_blank_tab, wait }
import ./helpers { OpenBench, open_trial }
import ./trial_panel { status, wait_for_verdict }

with test_tabs

// The nearer the wall is to the start mark, at -40, the less paper burns.
pub fn play_firebreak(bench: OpenBench, wall: F64?) -> Text {
  bench.tab.set_frame_rate(30)
  bench.tab.press("r")
  wait(600ms)
  bench.tab.press("2")
  if wall is some(y) { bench.drag(from: (75, y), to: (-4, y)) }
  bench.tab.press("e")
  wait_for_verdict(bench.tab)
}

// The score that a verdict gives for this try.
pub fn score_in(verdict: Str) -> Text {
  expect verdict.starts_with("You won. ")
  verdict.words().list()[2]
}

fn bests_in_menu(tab: BrowserTab) -> List<Text> {
  tab.click("Fresh sheet")
  bests = Trial.all.map(trial => tab.texts(css("#best-{trial.name}")).join(""))
  tab.press("escape")
  bests
}

test "the best is the lowest win, is given with each verdict, and is in the menu after a reload" {
  set_time_limit(20m)
  bench = open_trial("Firebreak")
  expect bests_in_menu(bench.tab) == ["", "", "", ""]
  first = score_in(play_firebreak(bench, -18))
  expect status(bench.tab) == "You won. {first} of the sheet was char. Best: {first}"

  worse = score_in(play_firebreak(bench, -12))
  expect worse > first and status(bench.tab).ends_with("Best: {first}")
  expect play_firebreak(bench, none) == "You lost. A flower burned. Best: {first}"

  better = score_in(play_firebreak(bench, -23))
  expect better < first and status(bench.tab).ends_with("Best: {better}")

  bench.tab.reload()
  bench.tab.set_gpu_drawing(false)
  expect bests_in_menu(bench.tab) == ["", "Best: {better}", "", ""]
}

test "the menu gives the scores that were kept, and none if they can't be read" {
  (saved, best) = each(
    (`{"scores":{"firebreak":289,"unheard_of":5}}`, "Best: 28.9%"),
    (`{"scores":{"firebreak":50}}`, "Best: 5.0%"),
    (`{"scores":{"firebreak":-1}}`, ""),
    (`{"scores":[`, ""),
  )
  tab = open_blank_tab()
  tab.store(:local, "best-scores", saved)
  tab.visit("/")
  expect bests_in_menu(tab) == ["", best, "", ""]
}

test "a trial can be won though the browser can neither read the scores nor keep them" {
  set_time_limit(20m)
  bench = open_trial("Firebreak")
  bench.tab.store(:local, "best-scores", "ashes")
  bench.tab.set_storage_full(true)
  score = score_in(play_firebreak(bench, -18))
  expect status(bench.tab).ends_with("Best: {score} (not saved)")
  expect play_firebreak(bench, none) == "You lost. A flower burned. Best: {score} (not saved)"
}
