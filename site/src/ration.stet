// What a hand may use on a trial: where it may drill, and the water and holes that it has left.
import ./mark { Mark }
import ./segment { Segment }

// Lengths are paid for in whole hundredths of a cell, so that a stroke of just 10 cells doesn't
// cost a second drop for a float's rounding.
const parts_per_cell = 100
const parts_per_drop = 10 * parts_per_cell

type Credit = Int where 0 <= it <= parts_per_drop

// `traveled` is the length of the latest stroke of water, in cells, and `credit` is how much
// farther it can go on the last drop that it took. `drops_before` is how many there were before
// the latest stroke that cost anything, whether drops or holes. A refund goes back to that.
pub type Ration {
  pub readonly start: Mark,
  pub readonly drops: u8,
  pub readonly holes: u8,
  pub readonly drops_before: u8,
  pub readonly credit: Credit = 0,
  traveled: F64 = 0.0,
}
  // Nothing is given back but by a refund, and no drop that an earlier stroke spent ever is.
  claim @drops <= @drops_before
  claim every method { @start == old @start and @drops_before <= old @drops_before }
  claim every method except [begin_stroke, spend_hole] { @drops_before == old @drops_before }
  claim every method except [refund] { @drops <= old @drops and @holes <= old @holes }

pub fn Ration.new(start: Mark, drops: u8, holes: u8) -> Ration {
  Ration { start, drops, holes, drops_before: drops }
}

pub fn Ration.spend_hole(edit self) {
  proved require @holes > 0

  // This hole's stroke is now the latest, and has cost no drops. So taking it back mustn't refund
  // those of an earlier stroke of water.
  claim @drops_before == @drops

  @holes -= 1
  @drops_before = @drops
}

// Gives back the latest stroke's drops, and the holes that have been plugged in taking it back.
pub fn Ration.refund(edit self, holes: u8) {
  @drops = @drops_before
  @holes += holes
}

// Pays for the dab that begins a stroke, and returns whether it could.
pub fn Ration.begin_stroke(edit self) -> Bool {
  // What the last stroke left of its drop is lost.
  claim result == (old @drops > 0)
  claim if result { @drops == old @drops - 1 and @credit == 1000 } else { @credit == 0 }
  claim @drops_before == if result { old @drops } else { old @drops_before }

  (@traveled, @credit) = (0.0, 0)
  if @drops == 0 { return false }
  @drops_before = @drops
  @drops -= 1
  @credit = parts_per_drop
  true
}

// Pays for the next segment of a stroke, and returns as much of it as the drops cover.
pub fn Ration.continue_stroke(edit self, segment: Segment) -> Segment? {
  // Rounding the running total makes a stroke cost the same, however many segments it has.
  before = to_parts(@traveled)
  @traveled += F64(segment.length())
  wanted = u32(to_parts(@traveled) - before)
  paid = @pay_for(wanted)
  if paid == 0 { return none }
  Segment { ..segment, to: segment.from.mix(segment.to, F32(paid) / F32(wanted)) }
}

fn to_parts(cells: F64) -> Int { (cells * parts_per_cell).round().to_int_clamped() }

// Returns how much of this length it could pay for.
fn Ration.pay_for(edit self, length: u32) -> Int {
  // Each drop pays for 10 cells, and none is taken before it's needed.
  claim result == min(length, old (@credit + Int(@drops) * 1000))
  claim result + @credit == old @credit + (old @drops - @drops) * 1000
  claim @drops == old @drops or @credit < 1000

  paid = min(Int(length), @credit + Int(@drops) * parts_per_drop)
  taken = max(paid - @credit, 0).ceil_div(parts_per_drop)
  @drops -= u8(taken)
  @credit += taken * parts_per_drop - paid
  paid
}
