// Lets a test see the cells that the page's GPU has worked out. Outside a test, nobody asks for
// them, so they never leave the GPU.
import ./cell { Cell, StrokeShare }
import ./draft { Draft }
import ./hand { Touch }
import ./world { World }

// All that's in a Cell, which can't itself be passed out of the page.
pub data Reading {
  fuel: i32,
  kindling_point: i32,
  oxygen: i32,
  heat: i32,
  water: i32,
  glow: i32,
  is_under_hole: Bool,
  stroke_share: StrokeShare = StrokeShare {},
}

fn reading_of(here: Cell) -> Reading {
  Cell { fuel, kindling_point, oxygen, heat, water, glow, is_under_hole, stroke_share } = here
  Reading { fuel, kindling_point, oxygen, heat, water, glow, is_under_hole, stroke_share }
}

pub port Inspector {
  // Hears of each tick, with its draft and the viewer's hand. It returns true to be shown the
  // cells.
  hear_tick(draft: Draft, hand: Touch?) -> Bool
  see(width: Int, cells: List<Reading>)
}

pub data NoInspector {}

pub NoInspector is Inspector {
  fn hear_tick(self, _draft: Draft, _hand: Touch?) -> Bool { false }
  fn see(self, _width: Int, _cells: List<Reading>) {}
}

pub fn report_tick(world: World) {
  if not Inspector.hear_tick(Draft.of(world.breeze), world.viewer.last) { return }
  cells = await world.sheet.grid.cells.read()
  Inspector.see(world.sheet.grid.width, cells.map(reading_of))
}
