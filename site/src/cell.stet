// The rules of smoldering, for one small square of paper and the air between it and the glass.
// Everything here is a whole number, so a GPU gets exactly the same answers as the proofs, which
// page_tests/gpu.tests checks. Other modules can read a Cell, but can only change one through these
// functions.
must not panic

// How much oxygen a cell holds when its air is fresh.
pub const fresh_air = 65_536

// Burning one unit of paper takes this much oxygen, and gives this much heat. A cell has about a
// thousand units, so its own air can only burn half of it, and the rest has to come from around it.
pub const oxygen_per_unit = 128
pub const heat_per_unit = 112

// Paper that goes out with less fuel than this is char.
pub const char_fuel = 500

pub const most_fuel = 1200
const most_heat = 65_536
pub const lowest_kindling_point = 5000

// Soaked paper holds this much water, and loses one unit in each step. Any heat above the boiling
// point goes into boiling more of it away, and each unit takes `heat_to_boil`.
pub const most_water = 60_000
const boiling_point = 2000
pub const heat_to_boil = 8

// In a step, a draft of speed 1 moves 1/4096 of each cell's air on to the next.
pub const top_speed = 512

pub type Fuel = i32 where 0 <= it <= most_fuel
pub type Oxygen = i32 where 0 <= it <= fresh_air
pub type Heat = i32 where 0 <= it <= most_heat
pub type Water = i32 where 0 <= it <= most_water
pub type KindlingPoint = i32 where lowest_kindling_point <= it <= 12_000

// A draft's speed along a row or a column. It's positive if it blows to the right, or downward.
pub type Wind = i32 where -top_speed <= it <= top_speed

// Water and holes that the viewer adds are part of their latest stroke, and so can be taken back.
// Those that the attendant adds are permanent.
pub type Permanence = permanent | can_be_taken_back

// What the viewer's latest stroke has added to a cell. Drying takes as much from the water that was
// there before as it does from the whole, so `water` needn't change as the cell dries. It
// `is_used` once that water has taken any heat, or that hole has let in any air.
pub data StrokeShare { water: u16 = 0, has_hole: Bool = false, is_used: Bool = false }

// `glow` is how many units of paper burned in the last step. The paper only burns while it's hotter
// than its `kindling_point`, which varies with its fibers.
pub type Cell {
  pub readonly fuel: Fuel,
  pub readonly kindling_point: KindlingPoint,
  pub readonly oxygen: Oxygen = fresh_air,
  pub readonly heat: Heat = 0,
  pub readonly water: Water = 0,
  pub readonly glow: Fuel = 0,
  pub readonly is_under_hole: Bool = false,
  pub readonly stroke_share: StrokeShare = StrokeShare {},
}
  // Only burning changes the paper.
  claim every method except [burn] { @has_same_paper_as(old self) }

  // Nothing hides that the latest stroke has been used, while it's still the latest.
  claim every method except [settle, take_back] {
    @stroke_share.is_used or not old @stroke_share.is_used
  }

pub fn Cell.new(fuel: Fuel, kindling_point: KindlingPoint) -> Cell { Cell { fuel, kindling_point } }

// The claims about glow and char all call these two, so each is pinned down by a claim of its own.
pub fn Cell.is_glowing(self) -> Bool {
  claim result == (@glow != 0)

  @glow > 0
}

pub fn Cell.is_char(self) -> Bool {
  claim result == (@fuel < 500 and not @is_glowing())

  @fuel < char_fuel and @glow == 0
}

pub spec fn Cell.has_same_paper_as(self, other: Cell) -> Bool {
  @fuel == other.fuel and @glow == other.glow and @kindling_point == other.kindling_point
}

// Whether this could be the same paper as `was`, some time later.
pub spec fn Cell.follows_from(self, was: Cell) -> Bool {
  @fuel <= was.fuel
    and @kindling_point == was.kindling_point
    and if was.is_char() { @is_char() and @fuel == was.fuel }
}

// ## Burning

pub fn Cell.burn(edit self) {
  // Each unit of paper that burns uses the same amount of oxygen, and the glow is what burned.
  claim old @fuel - @fuel == @glow and old @oxygen - @oxygen == @glow * 128

  // It glows just when it has fuel, air and enough heat together, and isn't char.
  claim @is_glowing()
    == old (@fuel > 0 and @oxygen >= oxygen_per_unit and @heat > @kindling_point and not @is_char())

  // Char never burns again.
  claim if old @is_char() { @is_char() and @fuel == old @fuel }

  // A burning cell burns a share of the whole units that its oxygen could pay for, rounded up, or
  // else all of its fuel. `due` is that share, in 512ths of a unit.
  spec due = old (@oxygen / 128 * min(1 + (@heat - @kindling_point) / 256, 64))
  claim if @is_glowing() {
    (@glow - 1) * 512 < due and (due <= @glow * 512 or @fuel == 0)
  }

  @glow = @units_to_burn()
  @fuel -= @glow
  @oxygen -= @glow * oxygen_per_unit
  @heat = min(@heat + @glow * heat_per_unit, most_heat)
}

// Paper burns faster the hotter it is, until it's using an eighth of its oxygen in each step. A
// rate that jumped straight to that would make the embers follow the rows and columns.
fn Cell.units_to_burn(self) -> Fuel {
  if @is_char() or @heat <= @kindling_point { return 0 }
  eagerness = min((@heat - @kindling_point) / 256 + 1, 64)
  affordable = @oxygen / oxygen_per_unit
  min((affordable * eagerness + 511) / 512, @fuel)
}

// More heat or more air never makes the same paper burn less.
pub proof fn fanning_never_slows_burning(poor: Cell, rich: Cell) {
  require rich.has_same_paper_as(poor) and rich.heat >= poor.heat and rich.oxygen >= poor.oxygen
  claim rich.units_to_burn() >= poor.units_to_burn()
}

// The glass draws heat away, which is what keeps each ember small.
pub fn Cell.cool(edit self) { @heat -= (@heat + 39) / 40 }

pub fn Cell.warm(edit self, heat: u16) { @heat = min(@heat + heat, most_heat) }

// ## Water

pub fn Cell.soak(edit self, water: u16, permanence: Permanence) {
  claim @water == max(old @water, min(water, 60_000))
  claim @kept_water() == match permanence {
    :permanent => max(old @kept_water(), min(water, 60_000))
    :can_be_taken_back => old @kept_water()
  }

  dose = min(i32(water), most_water)
  kept = if permanence == :permanent { max(@kept_water(), dose) } else { @kept_water() }
  @water = max(@water, dose)
  @stroke_share.water = u16(@water - kept)
}

pub fn Cell.blot(edit self) { @water = 0 }

pub fn Cell.evaporate(edit self) {
  // Paper that's still damp is too cool to burn.
  claim @water == 0 or @heat <= @kindling_point

  // The kept water dries just as it would alone, and takes all the heat until the rest is used.
  spec boiled_alone = old min(max(@heat - 2000, 0) / 8, @kept_water())
  claim @kept_water() == max(old @kept_water() - boiled_alone - 1, 0)
  claim @stroke_share.is_used
    == (old @stroke_share.is_used or @heat != old @heat - boiled_alone * 8)

  boiled = min(max(@heat - boiling_point, 0) / heat_to_boil, @water)
  if boiled > @kept_water() { @stroke_share.is_used = true }
  @heat -= boiled * heat_to_boil
  @water = max(@water - boiled - 1, 0)
}

// ## Air holes

pub fn Cell.open_hole(edit self, permanence: Permanence) {
  @stroke_share.has_hole = permanence == :can_be_taken_back and not @has_kept_hole()
  @is_under_hole = true
}

pub fn Cell.plug_hole(edit self) { (@is_under_hole, @stroke_share.has_hole) = (false, false) }

// In each step, a hole makes up half of the oxygen that's missing under it.
pub fn Cell.breathe(edit self) {
  claim @stroke_share.is_used
    == (old @stroke_share.is_used or (@oxygen != old @oxygen and not @has_kept_hole()))

  if not @is_under_hole { return }
  if @stroke_share.has_hole and @oxygen < fresh_air { @stroke_share.is_used = true }
  @oxygen += (fresh_air - @oxygen + 1) / 2
}

// ## Taking back

// These are what the cell would have without the viewer's latest stroke.
pub fn Cell.kept_water(self) -> Water { max(@water - i32(@stroke_share.water), 0) }

pub fn Cell.has_kept_hole(self) -> Bool { @is_under_hole and not @stroke_share.has_hole }

// Whether the latest stroke has no more of this cell than it had, and has been used if it had been.
pub spec fn Cell.has_no_new_share(self, was: Cell) -> Bool {
  @stroke_share.water <= was.stroke_share.water
    and (was.stroke_share.has_hole or not @stroke_share.has_hole)
    and (@stroke_share.is_used or not was.stroke_share.is_used)
}

// Makes all that the cell has its own to keep.
pub fn Cell.settle(edit self) { @stroke_share = StrokeShare {} }

pub fn Cell.take_back(edit self) {
  (@water, @is_under_hole) = (@kept_water(), @has_kept_hole())
  @settle()
}

// ## Trading

// Trades oxygen and heat with the cells on either side, in a row or in a column. A neighbor is none
// at the edge of the sheet.
pub fn Cell.trade(edit self, before: Cell?, after: Cell?, wind: Wind) {
  // The fuel stays put.
  claim identical(self, Cell { ..old self, oxygen: @oxygen, heat: @heat })

  oxygen = @oxygen + oxygen_flow(before, self, wind) - oxygen_flow(self, after, wind)
  heat = @heat + heat_flow(before, self) - heat_flow(self, after)
  (@oxygen, @heat) = (oxygen, heat)
}

// How much oxygen crosses from one cell to the next. Both cells work out this same number, so what
// one loses, the other gains. Only the draft crosses the sheet's edge, and what blows in is fresh.
pub fn oxygen_flow(first: Cell?, second: Cell?, wind: Wind) -> i32 {
  // Oxygen never flows toward fresher air, unless the draft blows it there.
  claim if (first, second) is (some(a), some(b)) {
    (if wind >= 0 and a.oxygen >= b.oxygen { result >= 0 })
      and (if wind <= 0 and a.oxygen <= b.oxygen { result <= 0 })
  }

  upwind = if wind > 0 { first } else { second }
  blown = (upwind?.oxygen else fresh_air) * wind / 4096
  (some(a), some(b)) = (first, second) else return blown
  blown + (a.oxygen - b.oxygen) * 5 / 16
}

// Heat spreads far more slowly than oxygen. So a tip that pokes out gathers air from all around
// while it stays hot, and it starves its neighbors. That's what splits a front into fingers.
pub fn heat_flow(first: Cell?, second: Cell?) -> i32 {
  // No heat crosses the sheet's edge.
  claim if first is none or second is none { result == 0 }

  (some(a), some(b)) = (first, second) else return 0
  (a.heat - b.heat) / 24
}
