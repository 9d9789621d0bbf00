// The best scores, as the page shows them and the browser keeps them.
import test_tabs { BrowserTab, css, open_blank_tab }
import ../test_helpers/benches { open_bench }
import ../test_helpers/games { play_firebreak }
import ../test_helpers/readouts { score_in, verdict_text }
import ../trial { Trial }

with test_tabs

fn bests_in_menu(tab: BrowserTab) -> List<Text> {
  tab.click("Fresh sheet")
  bests = Trial.all.map(trial => tab.texts(css("#best-{trial.name}")).join(""))
  tab.press("escape")
  bests
}

test "the best is the lowest win, is given with each verdict, and is in the menu after a reload" {
  set_time_limit(20m)
  bench = open_bench("Firebreak")
  expect bests_in_menu(bench.tab) == ["", "", "", ""]
  first = score_in(play_firebreak(bench, -18))
  expect verdict_text(bench.tab) == "You won. {first} of the sheet was char. Best: {first}"

  worse = score_in(play_firebreak(bench, -12))
  expect worse > first and verdict_text(bench.tab).ends_with("Best: {first}")
  expect play_firebreak(bench, none) == "You lost. A flower burned. Best: {first}"

  better = score_in(play_firebreak(bench, -23))
  expect better < first and verdict_text(bench.tab).ends_with("Best: {better}")

  bench.tab.reload()
  bench.tab.set_gpu_drawing(false)
  expect bests_in_menu(bench.tab) == ["", "Best: {better}", "", ""]
}

test "the menu gives the scores that were kept, and none if they can't be read" {
  (saved, best) = each(
    (`{"scores":{"firebreak":289,"unheard_of":5}}`, "Best: 28.9%"),
    (`{"scores":{"firebreak":50}}`, "Best: 5.0%"),
    (`{"scores":{"firebreak":-1}}`, ""),
    (`{"scores":[`, ""),
  )
  tab = open_blank_tab()
  tab.store(:local, "best-scores", saved)
  tab.visit("/")
  expect bests_in_menu(tab) == ["", best, "", ""]
}

test "a trial can be won though the browser can neither read the scores nor keep them" {
  set_time_limit(20m)
  bench = open_bench("Firebreak")
  bench.tab.store(:local, "best-scores", "ashes")
  bench.tab.set_storage_full(true)
  score = score_in(play_firebreak(bench, -18))
  expect verdict_text(bench.tab).ends_with("Best: {score} (not saved)")
  expect play_firebreak(bench, none) == "You lost. A flower burned. Best: {score} (not saved)"
}
