// Helpers for the tests that open the page and look at its picture.
import test_tabs { BoundingBox, BrowserTab, TestColor, css, open_blank_tab, wait }

// A test's GPU is slow, so the window is small. `paper` is where the sheet should be in it. Places
// on the sheet run from (0, 0) at its top left to (1, 1).
pub data OpenBench { tab: BrowserTab, paper: BoundingBox }

pub fn open_bench() -> OpenBench {
  tab = open_blank_tab()
  tab.add_gpu()
  tab.resize(400, 400)
  tab.visit("/")
  wait(100ms)
  OpenBench { tab, paper: paper_in(tab.bounding_box(css("#room"))) }
}

// The sheet is cut to the room's shape at 1.8 pixels to a cell, and shown with 11 cells around it.
fn paper_in(room: BoundingBox) -> BoundingBox {
  shorter = min(room.width, room.height)
  scale = shorter / (shorter + 2 * 11 * 1.8)
  (width, height) = (room.width * scale, room.height * scale)
  (x, y) = (room.x + (room.width - width) / 2, room.y + (room.height - height) / 2)
  BoundingBox { x, y, width, height }
}

// Lets time pass without drawing, and then draws again.
pub fn OpenBench.skip(self, time: Duration) {
  @tab.set_gpu_drawing(false)
  wait(time)
  @tab.set_gpu_drawing(true)
  wait(40ms)
}

pub fn OpenBench.point_at(self, x: F64, y: F64) {
  @tab.point_at(css("canvas"), @paper.x + x * @paper.width, @paper.y + y * @paper.height)
}

pub fn OpenBench.press_at(self, x: F64, y: F64) {
  @point_at(x, y)
  @tab.pointer_down()
}

pub fn OpenBench.color_at(self, x: F64, y: F64) -> TestColor {
  @tab.color_at(css("canvas"), @paper.x + x * @paper.width, @paper.y + y * @paper.height)
}

pub type Look = ember | char | paper | brass | stone | wood | other

pub fn OpenBench.look_at(self, x: F64, y: F64) -> Look {
  TestColor { r, g, b, .. } = @color_at(x, y)
  if r > 225 and b < 130 { return :ember }
  if r < 70 and g < 55 and b < 55 and b * 2 > r { return :char }
  if 70 < r < 160 and 0 <= r - b < 28 { return :stone }
  if r > 110 and r > g > b and b * 10 > r * 6 { return :paper }
  if r > 60 and g * 10 > r * 7 and b * 2 < r { return :brass }
  if r < 90 and r > g > b { return :wood }
  :other
}

// Whether a thing shows anywhere in a small square around this place.
pub fn OpenBench.sees_near(self, look: Look, x: F64, y: F64, reach: F64 = 0.12) -> Bool {
  for row in -8..=8 {
    for column in -8..=8 {
      if @look_at(x + F64(column) * reach / 8, y + F64(row) * reach / 8) == look { return true }
    }
  }

  false
}
