// A sheet of paper under glass: a grid of cells, which stays on the GPU and is stepped there.
must only panic explicitly

import gpu
import graphics { Extent, Grid }
import shading { Vec2, noise, random, smoothstep, vec2 }
import ./cell { Cell, Permanence }
import ./draft { Draft }
import ./ledger { Total, gained_along_columns, gained_along_rows, surplus }
import ./mark { Mark }
import ./passes { trade_along_columns_and_burn, trade_along_rows }
import ./segment { Segment }
import ./trio { cells_of, has_no_holes, in_column, in_row, is_cold }

// The least fuel that a cell of a new sheet has.
pub const thinnest_paper = 800

// Glass would crack if its holes were closer than this.
const hole_spacing: F32 = 8

// `holes` lists the centers of the cells that are under air holes, since the CPU can't read those.
// The viewer's latest stroke made the `stroke_holes`. A step works out new cells from old ones, so
// it passes them to `spare` and back. A tool works out its `dose` for each cell in floats, and then
// applies it in whole numbers, which proofs can follow. `gained` is only for proofs. It's all the
// oxygen that has crossed the edges and come through the holes.
pub type Sheet {
  pub readonly grid: Grid<Cell>,
  pub readonly holes: List<Vec2> = [],
  stroke_holes: List<Vec2> = [],
  spare: Grid<Cell>,
  dose: Grid<u16>,
  gained: ProofOnly<Total> = proof_only(Total { oxygen: 0 }),
} where spare.width == grid.width and spare.height == grid.height
  claim every method { @follows_from(old self) }

  // No tool adds or takes any paper or oxygen, or turns char back into something that can burn.
  claim every method except [step] {
    has_same_paper_and_air(self, old self) and @gained == old @gained
  }

  // Only the drill gives heat.
  claim every method except [step, warm] { has_same_heat(self, old self) }

  // Only piercing makes holes, so nothing else can let oxygen in by that way.
  claim every method except [pierce] { has_no_new_holes(self, old self) }
  claim every method except [pierce] { @holes.size <= old @holes.size }

  // Only a stroke of water or holes adds to what can be taken back.
  claim every method except [dampen, pierce, settle, take_back] { has_no_new_share(self, old self) }

  // No other tool wets it.
  claim every method except [step, dampen] { has_no_new_water(self, old self) }

pub fn Sheet.new(width: Extent, height: Extent, seed: u16) -> Sheet {
  var grid = Grid.filled(width, height, Cell(0, cell.lowest_kindling_point))
  grid.update((x, y, edit here) => { here = fresh_paper(x, y, seed) })
  Sheet { grid, spare: grid, dose: Grid.filled(width, height, u16(0)) }
}

// Real paper is uneven, and it's the unevenness that makes a tip wander and fork.
fn fresh_paper(x: Int, y: Int, seed: u16) -> Cell {
  at = vec2(F32(x), F32(y)) + vec2(random(seed), random(seed + 1)) * 999
  thickness = noise(at * 0.35) * 0.7 + noise(at * 0.1) * 0.3
  toughness = noise(at * 1.7) + noise(at * 0.3)
  fuel = (thinnest_paper + thickness * 350).to_int_clamped(cell.char_fuel, cell.most_fuel)
  kindling_point = (5600 + toughness * 2600).to_int_clamped(cell.lowest_kindling_point, 12_000)
  Cell(i32(fuel), i32(kindling_point))
}

// The cells, in rows from the top. On a page, only shaders can read them.
pub fn Sheet.cells(self) -> [Cell] { @grid.cells.items() }

pub fn Sheet.size(self) -> Vec2 { vec2(F32(@grid.width), F32(@grid.height)) }

// Places on the sheet are measured in cells, from its top left corner.
pub fn center_of(x: Int, y: Int) -> Vec2 { vec2(F32(x), F32(y)) + 0.5 }

// Whether this is the same sheet as `was`, some time later. It can only have burned, its char is
// still char, and all of its oxygen is accounted for.
pub spec fn Sheet.follows_from(self, was: Sheet) -> Bool {
  @grid.width == was.grid.width
    and @grid.height == was.grid.height
    and (every k, here in was.cells() { @cells()[k].follows_from(here) })
    and @cells().sum(surplus) - was.cells().sum(surplus) == @gained.oxygen - was.gained.oxygen
}

// ## What the tools do

pub spec fn has_same_paper_and_air(now: Sheet, was: Sheet) -> Bool {
  now.cells().size == was.cells().size and every k, here in was.cells() {
    now.cells()[k].has_same_paper_as(here) and now.cells()[k].oxygen == here.oxygen
  }
}

pub spec fn has_same_heat(now: Sheet, was: Sheet) -> Bool {
  now.cells().size == was.cells().size
    and every k, here in was.cells() { now.cells()[k].heat == here.heat }
}

pub spec fn has_no_new_holes(now: Sheet, was: Sheet) -> Bool {
  now.cells().size == was.cells().size
    and every k, here in was.cells() { here.is_under_hole or not now.cells()[k].is_under_hole }
}

pub spec fn has_no_new_water(now: Sheet, was: Sheet) -> Bool {
  now.cells().size == was.cells().size
    and every k, here in was.cells() { now.cells()[k].water <= here.water }
}

pub spec fn has_no_new_share(now: Sheet, was: Sheet) -> Bool {
  now.cells().size == was.cells().size
    and every k, here in was.cells() { now.cells()[k].has_no_new_share(here) }
}

// Whether taking back would leave just what it would have left before.
pub spec fn keeps_the_same(now: Sheet, was: Sheet) -> Bool {
  now.cells().size == was.cells().size and every k, here in was.cells() {
    now.cells()[k].kept_water() == here.kept_water()
      and now.cells()[k].has_kept_hole() == here.has_kept_hole()
  }
}

// Whether all that has been added since `was` has this permanence.
pub spec fn is_added_as(permanence: Permanence, now: Sheet, was: Sheet) -> Bool {
  match permanence {
    :permanent => has_no_new_share(now, was)
    :can_be_taken_back => keeps_the_same(now, was)
  }
}

// Whether taking back on `marked` would leave just the water and holes that `plain` has.
pub spec fn keeps_just(marked: Sheet, plain: Sheet) -> Bool {
  marked.cells().size == plain.cells().size and every k, here in plain.cells() {
    marked.cells()[k].kept_water() == here.water
      and marked.cells()[k].has_kept_hole() == here.is_under_hole
  }
}

pub spec fn has_same_heat_outside(mark: Mark, now: Sheet, was: Sheet) -> Bool {
  now.cells().size == was.cells().size and every k, here in was.cells() {
    mark.holds(k % was.grid.width, k / was.grid.width) or now.cells()[k].heat == here.heat
  }
}

// Adds heat to a round spot, and most of all to its middle. Given a mark, it leaves out any of the
// spot that isn't `within` that.
pub fn Sheet.warm(edit self, spot: Vec2, radius: F32, heat: F32, within: Mark? = none) {
  claim if within is some(mark) { has_same_heat_outside(mark, self, old self) }

  @dose.update((x, y, edit dose) => {
    share = smoothstep(radius, radius / 2, (center_of(x, y) - spot).length())
    dose = u16((heat * share).to_int_clamped(0, 65_535))
  })

  @grid.update((x, y, edit here) => {
    if within is some(mark) and not mark.holds(x, y) { return }
    here.warm(@dose.at(x, y))
  })
}

pub fn Sheet.dampen(edit self, segment: Segment, radius: F32, permanence: Permanence) {
  claim is_added_as(permanence, self, old self)

  measure_water(edit @dose, segment, radius)
  @grid.update((x, y, edit here) => here.soak(@dose.at(x, y), permanence))
}

// Whether `dampen` would leave any cell wetter. Only the GPU can tell, so this waits for it.
pub fn Sheet.would_dampen(edit self, segment: Segment, radius: F32) -> Bool {
  claim identical(self, Sheet { ..old self, dose: @dose })

  measure_water(edit @dose, segment, radius)
  @dose.update((x, y, edit dose) => {
    if dose <= @grid.at(x, y).water { dose = 0 }
  })

  await @dose.cells.count(dose => dose > 0).read() > 0
}

// Water wicks unevenly into the paper. It's thinnest at the edges, so a patch shrinks as it dries.
fn measure_water(edit doses: Grid<u16>, segment: Segment, radius: F32) {
  doses.update((x, y, edit dose) => {
    at = center_of(x, y)
    reach = radius * (0.85 + noise(at * 0.13) * 0.4 + noise(at * 0.5) * 0.12)
    share = smoothstep(reach, reach * 0.4, segment.distance_to(at))
    dose = u16((share * cell.most_water).to_int_clamped(0, cell.most_water))
  })
}

// Makes an air hole in the glass, unless that's off the paper or too near another.
pub fn Sheet.pierce(edit self, at: Vec2, permanence: Permanence) {
  claim @holes.size == old @holes.size + 1 or identical(self, old self)
  claim is_added_as(permanence, self, old self)

  center = @room_for_hole(at) else return
  @holes.push(center)
  if permanence == :can_be_taken_back { @stroke_holes.push(center) }
  edit_cell_at(edit @grid, center, (edit here) => here.open_hole(permanence))
}

// The center of the hole that a prick would make here, if it would make one.
pub fn Sheet.room_for_hole(self, at: Vec2) -> Vec2? {
  (column, row) = (at.x.floor().to_int_clamped(), at.y.floor().to_int_clamped())
  if not (0 <= column < @grid.width and 0 <= row < @grid.height) { return none }
  center = center_of(column, row)
  if @holes.any(hole => (hole - center).length() < hole_spacing) { none } else { center }
}

// Blots up the water and plugs the holes along a segment.
pub fn Sheet.wipe(edit self, segment: Segment, radius: F32) {
  @dose.update((x, y, edit dose) => {
    dose = if segment.distance_to(center_of(x, y)) < radius { 1 } else { 0 }
  })

  @grid.update((x, y, edit here) => {
    if @dose.at(x, y) > 0 { here.blot() }
  })

  // The CPU alone decides which holes are plugged, since a GPU may round a distance another way.
  for hole in @holes.filter(hole => segment.distance_to(hole) < radius) {
    invariant has_same_paper_and_air(self, old self) and has_same_heat(self, old self)
    invariant has_no_new_holes(self, old self) and has_no_new_water(self, old self)
    invariant has_no_new_share(self, old self)

    edit_cell_at(edit @grid, hole, (edit here) => here.plug_hole())
  }

  @holes.retain(hole => not (segment.distance_to(hole) < radius))
}

fn edit_cell_at(edit grid: Grid<Cell>, center: Vec2, change: fn(edit Cell)) {
  (column, row) = (center.x.to_int_clamped(0, 16_384), center.y.to_int_clamped(0, 16_384))
  grid.update((x, y, edit here) => {
    if x == column and y == row { change(edit here) }
  })
}

// ## Taking back

// Makes all the water and holes that there are now final, so that a new stroke can be the latest.
pub fn Sheet.settle(edit self) {
  claim keeps_just(self, old self)

  @grid.update((_, _, edit here) => here.settle())
  @stroke_holes.clear()
}

// How many cells the latest stroke has made a difference to the heat or the air of.
pub fn Sheet.count_used(self) -> gpu.Value<u32> {
  @grid.cells.count(here => here.stroke_share.is_used)
}

// Removes what the viewer has added since the sheet was last settled.
pub fn Sheet.take_back(edit self) {
  claim keeps_just(old self, self)

  @grid.update((_, _, edit here) => here.take_back())
  plugged = replace(edit @stroke_holes, [])
  @holes.retain(hole => not plugged.has(hole))
}

// ## Stepping

pub fn Sheet.step(edit self, draft: Draft) {
  // Fuel stays put, so a cell only loses what it burns.
  claim every k, was in old @cells() { @cells()[k].fuel == was.fuel - @cells()[k].glow }

  // Char never burns again.
  claim every k, was in old @cells() {
    if was.is_char() { @cells()[k].is_char() }
  }

  // Damp paper never glows.
  claim every now in @cells() { now.water == 0 or not now.is_glowing() }

  // A step makes no hole, and plugs none.
  claim every k, was in old @cells() { @cells()[k].is_under_hole == was.is_under_hole }

  // `spare` is left holding the cells as they were between the passes, for the next claims to use.
  claim every k, halfway in cells_of(@spare) {
    in_row(old @grid, k).trades_into(halfway, draft.across)
  }

  // A cell glows just when it has fuel, air and enough heat together, and isn't char.
  claim every k, now in @cells() {
    now.is_glowing() == in_column(@spare, k).can_burn(draft.down)
  }

  // Nothing catches fire by itself.
  claim if is_cold(old @grid) {
    is_cold(@grid) and every now in @cells() { not now.is_glowing() }
  }

  // The oxygen changes only by what burns, what crosses the edges and what the holes let in.
  claim @cells().sum(surplus)
    == old @cells().sum(surplus)
      + gained_along_rows(old @grid, draft.across)
      + gained_along_columns(@spare, draft.down)

  // `gained` keeps the running total of the last two, so the world's claims can span many steps.
  claim @gained.oxygen
    == old @gained.oxygen
      + gained_along_rows(old @grid, draft.across)
      + gained_along_columns(@spare, draft.down)

  // With no draft and no holes, the sheet loses exactly the oxygen that its paper burns with.
  claim if draft == Draft {} and has_no_holes(old @grid) {
    @cells().sum(surplus) == old @cells().sum(surplus)
  }

  trade_along_rows(edit @spare, @grid, draft.across)
  trade_along_columns_and_burn(edit @grid, @spare, draft.down)

  @gained = proof_only(
    Total {
      oxygen: @gained.oxygen
        + gained_along_rows(old @grid, draft.across)
        + gained_along_columns(@spare, draft.down),
    }
  )

  proof trio.rows_stay_cold(old @grid, @spare, draft.across)
  proof trio.columns_stay_cold(@spare, @grid, draft.down)
  proof ledger.rows_balance(old @grid, cells_of(@spare), draft.across)
  proof ledger.columns_balance(@spare, @cells(), draft.down)
}
