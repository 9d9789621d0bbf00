// How a sheet is doing. The GPU counts its cells, and the page hears the answer a moment later.
import gpu
import ./cell
import ./world { World }

// The fire is out if there's char but no glow, and the attendant has finished. Air counts as
// fresh while it has more than half of its oxygen.
pub data Tally { is_out: Bool, char_percent: Int, fresh_percent: Int }

// Counts that the GPU is still working on.
pub type Count {
  cells: Int,
  is_attended: Bool,
  glowing: gpu.Value<u32>,
  char: gpu.Value<u32>,
  fresh: gpu.Value<u32>,
}

pub fn Count.new(world: World) -> Count {
  cells = world.sheet.grid.cells
  Count {
    cells: cells.size,
    is_attended: not world.attendant.is_done(),
    glowing: cells.count(here => here.is_glowing()),
    char: cells.count(here => here.is_char()),
    fresh: cells.count(here => here.oxygen > cell.fresh_air / 2),
  }
}

pub fn Count.read(self) -> Tally {
  (glowing, char, fresh) = (await @glowing.read(), await @char.read(), await @fresh.read())
  Tally {
    is_out: glowing == 0 and char > 0 and not @is_attended,
    char_percent: @percent(char),
    fresh_percent: @percent(fresh),
  }
}

fn Count.percent(self, count: Int) -> Int { (count * 100 + @cells / 2) / @cells }
