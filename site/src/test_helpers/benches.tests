// Opens the page with a GPU, works on its sheet and looks at its picture. Places on the sheet are
// measured in cells from its center.
import test_tabs { BrowserTab, TestColor, css, open_blank_tab, wait }
import ../trial { Trial }
import ./readouts { sheet_title }

// `center` is where the middle of the sheet should be in the window, and `scale` is how many pixels
// wide a cell should be.
pub data OpenBench { tab: BrowserTab, center: (F64, F64), scale: F64, width: F64, height: F64 }

// A test's GPU is slow, so the smaller the window, the quicker the test.
pub const phone = (375, 667)
pub const nook = (220, 380)

// Lays the sheet that has this title, or with none, keeps the page's first. To save time, it's left
// undrawn until `skip` is called.
pub fn open_bench(title: Str?, window: (Int, Int) = phone, by_touch: Bool = false) -> OpenBench {
  tab = open_blank_tab()
  if by_touch { tab.add_touch_screen() }
  tab.add_gpu()
  tab.resize(window.0, window.1)
  tab.visit("/")
  tab.set_gpu_drawing(false)
  if title is some(chosen) { choose_sheet(tab, chosen) }
  bench_in(tab)
}

// This is for a test that looks at the picture.
pub fn open_drawn_bench(title: Str?, window: (Int, Int) = (360, 400)) -> OpenBench {
  tab = open_bench(title, window: window).tab
  tab.set_gpu_drawing(true)
  wait(70ms)
  bench_in(tab)
}

// Works out where the sheet should be. A trial's is 160 cells on a side, and a study's is cut to
// the room's shape, at 1.8 pixels to a cell. Either is shown with 11 cells around it.
pub fn bench_in(tab: BrowserTab) -> OpenBench {
  (room, title) = (tab.bounding_box(css("#room")), sheet_title(tab))
  (width, height) = if Trial.all.any(trial => trial.title == title) {
    (160.0, 160.0)
  } else {
    ((room.width / 1.8).floor(), (room.height / 1.8).floor())
  }

  scale = min(room.width / (width + 22), room.height / (height + 22))
  center = (room.x + room.width / 2, room.y + room.height / 2)
  OpenBench { tab, center, scale, width, height }
}

pub fn choose_sheet(tab: BrowserTab, title: Str) {
  tab.click("Fresh sheet")
  tab.click(title)
  wait(900ms)
}

// Lets time pass without drawing, and then draws again.
pub fn OpenBench.skip(self, time: Duration) {
  @tab.set_gpu_drawing(false)
  @tab.set_frame_rate(15)
  wait(time)
  @tab.set_frame_rate(60)
  wait(70ms)
  @tab.set_gpu_drawing(true)
  wait(40ms)
}

// ## Working on the sheet

pub fn OpenBench.point_at(self, x: F64, y: F64) {
  @tab.point_at(css("canvas"), @center.0 + x * @scale, @center.1 + y * @scale)
}

pub fn OpenBench.press_at(self, x: F64, y: F64) {
  @point_at(x, y)
  @tab.pointer_down()
}

pub fn OpenBench.drag(self, from: (F64, F64), to: (F64, F64)) {
  @press_at(from.0, from.1)
  @point_at(to.0, to.1)
  @tab.pointer_up()
  wait(40ms)
}

pub fn OpenBench.dab(self, x: F64, y: F64) { @drag(from: (x, y), to: (x, y)) }

pub fn OpenBench.press_z(self) {
  @tab.press("z")
  wait(100ms)
}

// Holds the drill until it has started an ember.
pub fn OpenBench.light(self, x: F64, y: F64) {
  @press_at(x, y)
  @skip(1500ms)
  @tab.pointer_up()
}

// ## Looking at the picture

pub fn OpenBench.color_at(self, x: F64, y: F64) -> TestColor {
  @tab.color_at(css("canvas"), @center.0 + x * @scale, @center.1 + y * @scale)
}

pub type Look = ember | afterglow | char | paper | damp | hole | brass | stone | wood | other

pub fn OpenBench.look_at(self, x: F64, y: F64) -> Look {
  TestColor { r, g, b, .. } = @color_at(x, y)
  if r > 225 and b < 130 { return :ember }
  if r > 130 and g * 2 < r { return :afterglow }
  if r < 85 and g < 65 and b * 5 > r * 2 { return :char }
  if g > r + 25 and g > 150 { return :hole }
  if b > 90 and g > r { return :damp }
  if 60 < r < 160 and r - g < 14 and 0 <= r - b < 28 { return :stone }
  if r > 110 and r > g > b and b * 10 > r * 6 { return :paper }
  if r > 60 and g * 10 > r * 7 and b * 2 < r { return :brass }
  if r < 90 and r > g > b { return :wood }
  :other
}

// Whether a thing shows anywhere on a spiral that fills a circle around this place.
pub fn OpenBench.sees_near(self, look: Look, x: F64, y: F64, radius: F64) -> Bool {
  for k in 0..80 {
    (distance, angle) = (radius * (F64(k) / 80).sqrt(), F64(k) * 2.4)
    if @look_at(x + angle.cos() * distance, y + angle.sin() * distance) == look { return true }
  }

  false
}

// Colors from along part of a row.
pub fn OpenBench.row(self, left: F64, right: F64, y: F64) -> List<TestColor> {
  List.filled_by(16, k => @color_at(left + (right - left) * F64(k) / 15, y))
}

// The most red that any place in a row has lost.
pub fn darkening(before: [TestColor], after: [TestColor]) -> Int {
  List.filled_by(before.size, k => before[k].r - after[k].r).max() else panic("a row isn't empty")
}
