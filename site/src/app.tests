import test_tabs { BrowserTab, TestColor, css, open_blank_tab, open_tab, role, wait }
import ./helpers { Look, open_bench }

with test_tabs

test "the paper lies on a bench, under glass that's held by brass screws" {
  set_time_limit(120s)
  bench = open_bench()
  expect bench.look_at(0.4, 0.4) == :paper
  expect bench.look_at(-0.01, -0.02) == :brass and bench.look_at(1.01, 1.02) == :brass
  expect bench.look_at(0.5, -0.12) == :wood
}

test "the drill appears where it's pressed, and starts an ember that leaves char behind it" {
  set_time_limit(120s)
  bench = open_bench()
  bench.press_at(0.6, 0.7)
  bench.skip(300ms)
  expect bench.look_at(0.706, 0.396) == :stone  // This is the cap on top of the spindle.
  expect not bench.sees_near(:ember, 0.6, 0.7)

  bench.skip(1500ms)
  bench.tab.pointer_up()
  bench.skip(1s)
  expect bench.look_at(0.706, 0.396) == :paper
  expect bench.look_at(0.6, 0.7) == :char and bench.sees_near(:ember, 0.6, 0.7)
}

test "a browser that has no GPU is told so" {
  tab = open_tab("/")
  wait(100ms)
  expect tab.texts(role(:alert)) == ["This page needs a browser that has WebGPU."]
}
