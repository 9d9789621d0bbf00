import test_tabs { BrowserTab, TestColor, css, open_blank_tab, open_tab, role, wait }
import ./helpers { Look, open_bench }

with test_tabs

test "the paper lies on a bench, under glass that's held by brass screws" {
  set_time_limit(120s)
  bench = open_bench()
  expect bench.look_at(0.4, 0.4) == :paper
  expect bench.look_at(-0.01, -0.02) == :brass and bench.look_at(1.01, 1.02) == :brass
  expect bench.look_at(0.5, -0.12) == :wood
}

test "an ember glows, and leaves char behind it" {
  set_time_limit(120s)
  bench = open_bench()
  bench.skip(2s)
  expect bench.look_at(0.85, 0.5) == :char
  expect bench.sees_near(:ember, 0.85, 0.5)
}

test "a browser that has no GPU is told so" {
  tab = open_tab("/")
  wait(100ms)
  expect tab.texts(role(:alert)) == ["This page needs a browser that has WebGPU."]
}
