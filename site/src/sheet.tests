import math { pi }

// A sheet that has these cells, in rows from the top.
pub fn sheet_of(width: Extent, cells: [Cell]) -> Sheet {
  var sheet = Sheet(width, cells.size / width, 0)
  sheet.grid.update((x, y, edit here) => { here = cells[y * width + x] })
  sheet
}

fn light(edit sheet: Sheet, x: F32, y: F32) { sheet.warm(vec2(x, y), 5, 30_000) }

fn take_steps(edit sheet: Sheet, draft: Draft, steps: Int) {
  for _ in 0..steps { sheet.step(draft) }
}

// The length of each run of burned cells down a column.
fn trails_across(sheet: Sheet, x: Int) -> List<Int> {
  column = List.filled_by(sheet.grid.height, y => sheet.grid.at(x, y).fuel < cell.char_fuel)
  column.chunks_by(is_burned => is_burned).filter(trail => trail[0]).map(trail => Int(trail.size))
}

// Lights the whole right edge in a gale, which then eases to `strength`, and lets it burn until it
// has nearly crossed.
fn burn_across(strength: F32) -> Sheet {
  var sheet = Sheet(80, 160, 1)
  for y in 0..=160 by 4 { light(edit sheet, 78, F32(y)) }
  for round in 0..80 {
    draft = Draft.of(vec2(max(strength, 1 - F32(round) * 0.07), 0))
    if trails_across(sheet, 16).is_empty() { take_steps(edit sheet, draft, 50) }
  }

  sheet
}

test "a new sheet is cold, dry paper in fresh air, with no char or holes" (seed: u16) {
  sheet = Sheet(12, 9, seed)
  for here in sheet.cells() {
    expect here.fuel >= 800 and not here.is_under_hole
    expect (here.oxygen, here.heat, here.water, here.glow) == (65_536, 0, 0, 0)
  }
}

test "a strong draft gives one broad front" {
  set_time_limit(120s)
  expect trails_across(burn_across(1), 30) == [160]
}

test "a weak draft splits the same front into narrow fingers" {
  set_time_limit(120s)
  trails = trails_across(burn_across(0.3), 30)

  // A finger is about 12 cells wide, and twice that where it forks.
  expect trails.size >= 3 and trails.all(width => width < 30)
  expect 30 < trails.sum() < 100
}

test "an ember crawls into the draft, whichever way that blows" {
  set_time_limit(120s)
  angle = F32(each(0..4)) * pi / 2
  var sheet = Sheet(48, 48, 2)
  light(edit sheet, 24, 24)
  take_steps(edit sheet, Draft.of(shading.direction(angle) * 0.8), 350)

  var upwind = 0, downwind = 0
  for k, here in sheet.cells() {
    along = (center_of(k % 48, k / 48) - vec2(24, 24)).dot(shading.direction(angle))
    if here.is_glowing() and along < -8 { upwind += 1 }
    if here.is_glowing() and along > 5 { downwind += 1 }
  }

  expect upwind > 20 and downwind == 0
}

test "in still air an ember suffocates, and the oxygen that's gone matches the paper that's gone" {
  var sheet = Sheet(32, 24, 3)
  fuel_before = sheet.cells().sum(here => Int(here.fuel))
  light(edit sheet, 16, 12)
  take_steps(edit sheet, Draft {}, 1500)

  burned = fuel_before - sheet.cells().sum(here => Int(here.fuel))
  expect burned > 50_000 and not sheet.cells().any(here => here.is_glowing())
  expect 32 * 24 * 65_536 - sheet.cells().sum(here => Int(here.oxygen)) == burned * 128
}

test "a draft leaves fresh air fresh, and cold paper whole" (draft: Draft, seed: u16) {
  var sheet = Sheet(5, 4, seed)
  take_steps(edit sheet, draft, 3)
  expect sheet.cells() == Sheet(5, 4, seed).cells()
}

test "a lone cell catches just above its kindling point" (seed: u16) {
  extra = each(0, 1)
  var sheet = Sheet(1, 1, seed)
  sheet.warm(center_of(0, 0), 5, F32(sheet.grid.at(0, 0).kindling_point + extra))
  sheet.step(Draft {})
  expect sheet.grid.at(0, 0).glow == extra
}

test "a damp line stops even a broad front" {
  set_time_limit(120s)
  var sheet = Sheet(64, 32, 4)
  sheet.dampen(Segment { from: vec2(25, 0), to: vec2(25, 32) }, 9, :permanent)
  light(edit sheet, 56, 16)
  take_steps(edit sheet, Draft { across: cell.top_speed }, 1200)
  expect trails_across(sheet, 37) == [32] and trails_across(sheet, 25) == []
  expect not sheet.cells().any(here => here.is_glowing())
}

test "water puts out an ember at once" {
  var sheet = Sheet(20, 20, 5)
  light(edit sheet, 10, 10)
  take_steps(edit sheet, Draft {}, 5)
  expect sheet.grid.at(10, 10).is_glowing()
  sheet.dampen(Segment { from: vec2(10, 10), to: vec2(10, 10) }, 9, :permanent)
  take_steps(edit sheet, Draft {}, 1)
  expect not sheet.cells().any(here => here.is_glowing())
}

test "air holes keep an ember alive on a sheet where it would have suffocated" {
  set_time_limit(120s)
  var sealed = Sheet(96, 16, 6), pierced = Sheet(96, 16, 6)
  for x in 4..92 { pierced.pierce(vec2(F32(x), 8), :permanent) }
  expect pierced.holes.size == 11

  light(edit sealed, 88, 8)
  light(edit pierced, 88, 8)
  take_steps(edit sealed, Draft {}, 2500)
  take_steps(edit pierced, Draft {}, 2500)
  expect pierced.grid.at(5, 8).is_char()
  expect sealed.grid.at(80, 8).is_char() and trails_across(sealed, 5) == []
}

// The cells whose centers are within `reach` of a segment from (10, 15) to (30, 15).
fn is_within(k: Int, reach: F64) -> Bool {
  (x, y) = (F64(k % 40) + 0.5, F64(k / 40) + 0.5)
  (x - x.clamp(10, 30)).powi(2) + (y - 15).powi(2) < reach * reach
}

test "water wets only the cells near its segment, and the cloth dries just those in its reach" {
  segment = Segment { from: vec2(10, 15), to: vec2(30, 15) }
  var sheet = Sheet(40, 30, 8)
  sheet.dampen(segment, 9, :permanent)
  for k, here in sheet.cells() {
    if is_within(k, 3) { expect here.water == 60_000 }
    if not is_within(k, 12.4) { expect here.water == 0 }
  }

  wet = copy sheet
  sheet.wipe(segment, 5)
  for k, here in sheet.cells() {
    expect here.water == if is_within(k, 5) { 0 } else { wet.cells()[k].water }
  }
}

test "the drill's heat goes just to the cells under it" {
  var sheet = Sheet(20, 20, 9)
  sheet.warm(vec2(10, 8), 5, 3000)
  for k, here in sheet.cells() {
    distance = (center_of(k % 20, k / 20) - vec2(10, 8)).length()
    if distance < 2.5 { expect here.heat == 3000 }
    expect (here.heat == 0) == (distance >= 5)
  }
}

type Chore = pierce(x: i8, y: i8) | wipe(x: i8, y: i8)

test "the list of holes always matches the cells, and the holes keep apart" (chores: List<Chore>) {
  var sheet = Sheet(20, 20, 7)
  for chore in chores {
    match chore {
      :pierce(x, y) => sheet.pierce(vec2(F32(x % 24), F32(y % 24)), :permanent)
      :wipe(x, y) => sheet.wipe(Segment { from: vec2(F32(x % 24), F32(y % 24)), to: vec2(0, 0) }, 3)
    }
  }

  for k, here in sheet.cells() {
    expect here.is_under_hole == sheet.holes.has(center_of(k % 20, k / 20))
  }

  expect sheet.holes.size == sheet.cells().count(here => here.is_under_hole)
  expect sheet.holes.all(a => sheet.holes.all(b => a == b or (a - b).length() >= 8))
}

test "taking back leaves the water and holes from before the latest stroke, and those made beside it" {
  across = Segment { from: vec2(0, 15), to: vec2(40, 15) }
  down = Segment { from: vec2(20, 0), to: vec2(20, 30) }
  var sheet = Sheet(40, 30, 8), spared = Sheet(40, 30, 8)
  sheet.dampen(across, 9, :can_be_taken_back)
  sheet.pierce(vec2(20, 15), :can_be_taken_back)
  sheet.settle()
  spared.dampen(across, 9, :permanent)
  spared.pierce(vec2(20, 15), :permanent)

  take_steps(edit sheet, Draft {}, 20)
  take_steps(edit spared, Draft {}, 20)
  sheet.dampen(down, 9, :can_be_taken_back)
  for point in down.points() { sheet.pierce(point, :can_be_taken_back) }
  expect sheet.holes.size == 3 and sheet.cells() != spared.cells()

  corner = Segment { from: vec2(28, 2), to: vec2(38, 2) }
  sheet.dampen(corner, 9, :permanent)
  spared.dampen(corner, 9, :permanent)
  sheet.pierce(corner.to, :permanent)
  spared.pierce(corner.to, :permanent)

  sheet.take_back()
  expect sheet.cells() == spared.cells() and sheet.holes == spared.holes
}
