// A hand that works on the sheet, and the tools that it can hold.
import shading { Vec2 }
import ./cell { Permanence }
import ./drill { Drill }
import ./mark { Mark }
import ./ration { Ration }
import ./segment { Segment }
import ./sheet {
  Sheet, has_no_new_holes, has_no_new_water, has_same_heat, has_same_heat_outside,
  has_same_paper_and_air, has_no_new_share, is_added_as,
}

// `reach` is the radius that a tool works on, in cells.
pub table Tool | label: Str  | reach: F32 | hint: Str {
  drill        | "Drill"     | 5          | "Hold the drill on the paper, and rub to and fro to twirl it faster."
  water        | "Water"     | 9          | "Paint damp patches. Embers have to go around them until they dry."
  awl          | "Air holes" | 3          | "Prick air holes in the glass. Embers will follow a trail of them."
  cloth        | "Cloth"     | 13         | "Blot up water and plug holes. Nothing mends char."
}

// Where a hand is on the sheet, what it holds, and whether it's pressing.
pub data Touch { at: Vec2, tool: Tool, is_pressed: Bool }

// How a press can come to nothing. The drill can't heat outside a trial's start mark, and the awl
// makes no hole off the paper, too near another or with none left.
pub type Miss = drill_outside_start | no_hole_made

// A hand has a `ration` on a trial, and may do as it likes on any other sheet. `miss` is about its
// latest press.
pub type Hand {
  pub readonly last: Touch? = none,
  pub readonly drill: Drill = Drill {},
  pub readonly ration: Ration?,
  pub readonly miss: Miss? = none,
}
  // It keeps its ration, and only gets any of it back by taking back a stroke.
  claim every method { (@ration is none) == (old @ration is none) }
  claim every method except [take_back] {
    if (old @ration, @ration) is (some(had), some(has)) {
      @is_within(had.start, had.drops_before, had.holes) and has.drops <= had.drops
    }
  }

// The drops that it could get back count too.
pub spec fn Hand.is_within(self, start: Mark, drops: Int, holes: Int) -> Bool {
  @ration is some(left)
    and left.start == start
    and left.drops <= left.drops_before <= drops
    and left.holes <= holes
}

pub fn Hand.new(ration: Ration? = none) -> Hand { Hand { ration } }

// The `permanence` is that of any water or holes that the move adds.
pub fn Hand.move(edit self, touch: Touch, edit sheet: Sheet, permanence: Permanence) {
  claim sheet.follows_from(old sheet)
  claim has_same_paper_and_air(sheet, old sheet) and has_same_heat(sheet, old sheet)
  claim if not (touch.tool == :awl and touch.is_pressed) { has_no_new_holes(sheet, old sheet) }

  // On a trial, each hole that's made is paid for, and so is any wetting.
  claim if (old @ration, @ration) is (some(had), some(has)) {
    sheet.holes.size + has.holes <= old sheet.holes.size + had.holes
      and (has.holes < had.holes or has_no_new_holes(sheet, old sheet))
      and (has.drops < had.drops or has.credit < had.credit or has_no_new_water(sheet, old sheet))
  }

  // A prick that makes no hole is free, and one that makes a hole costs just one.
  claim if touch.tool == :awl and (old @ration, @ration) is (some(had), some(has)) {
    sheet.holes.size + has.holes == old sheet.holes.size + had.holes
  }

  // What it adds can all be taken back, or else none of it can.
  claim touch.tool == :cloth or is_added_as(permanence, sheet, old sheet)
  claim permanence == :can_be_taken_back or has_no_new_share(sheet, old sheet)

  // A hand that keeps still is reported on every frame, and has nothing more to paint.
  if @last == touch { return }

  (segment, is_beginning) = (@segment_to(touch), not @is_using(touch.tool))
  @last = touch
  if not touch.is_pressed { return }

  // A press of the awl counts as a miss until it makes a hole.
  if is_beginning {
    @miss = if touch.tool == :awl { :no_hole_made } else { none }
  }

  match touch.tool {
    :drill if is_beginning => {
      @drill.plant(touch.at)
      if not @is_heating() { @miss = :drill_outside_start }
    }
    :drill => @drill.rub(segment.length())
    :water => if @pay_for_water(segment, is_beginning) is some(paid) {
      sheet.dampen(paid, touch.tool.reach, permanence)
    }
    :awl => {
      for point in segment.points() { @prick(point, edit sheet, permanence) }
    }
    :cloth => sheet.wipe(segment, touch.tool.reach)
  }
}

fn Hand.segment_to(self, touch: Touch) -> Segment {
  dragged_from = if @is_using(touch.tool) { @last?.at } else { none }
  Segment { from: dragged_from else touch.at, to: touch.at }
}

// Whether this move would cost something, or add water or a hole, in a press that hasn't yet.
pub fn Hand.would_count(self, touch: Touch, edit sheet: Sheet) -> Bool {
  if @last == touch or not touch.is_pressed { return false }
  segment = @segment_to(touch)
  match touch.tool {
    :water if @ration is some(ration) => ration.drops > 0
    :water => await sheet.would_dampen(segment, touch.tool.reach)
    :awl => @ration?.holes != 0 and segment.points().any(at => sheet.room_for_hole(at) is not none)
    :drill | :cloth => false
  }
}

pub fn Hand.take_back(edit self, edit sheet: Sheet) {
  holes_before = sheet.holes.size
  sheet.take_back()
  @miss = none
  if edit @ration is some(ration) { ration.refund(u8(holes_before - sheet.holes.size)) }
}

pub fn Hand.forget_missed_drill(edit self) {
  if @miss == :drill_outside_start { @miss = none }
}

// Returns as much of a segment as may be wetted.
fn Hand.pay_for_water(edit self, segment: Segment, is_beginning: Bool) -> Segment? {
  edit ration = @ration else return segment
  if not is_beginning { return ration.continue_stroke(segment) }
  if ration.begin_stroke() { segment } else { none }
}

fn Hand.prick(edit self, at: Vec2, edit sheet: Sheet, permanence: Permanence) {
  if @ration?.holes == 0 { return }
  holes_before = sheet.holes.size
  sheet.pierce(at, permanence)
  if sheet.holes.size == holes_before { return }
  @miss = none
  if edit @ration is some(ration) { ration.spend_hole() }
}

// On a trial, a drill that's planted outside the start mark only spins.
pub fn Hand.is_heating(self) -> Bool {
  if @ration is some(ration) and not ration.start.holds_place(@drill.tip) { return false }
  @is_using(:drill)
}

// The claims about heat and holes call this, so it's pinned down by a claim of its own.
pub fn Hand.is_using(self, tool: Tool) -> Bool {
  claim result == (@last?.tool == tool and @last?.is_pressed == true)

  @last is some(last) and last.is_pressed and last.tool == tool
}

pub fn Hand.tick(edit self, seconds: F32, edit sheet: Sheet) {
  claim sheet.follows_from(old sheet)
  claim has_same_paper_and_air(sheet, old sheet) and has_no_new_holes(sheet, old sheet)
  claim has_no_new_share(sheet, old sheet)
  claim if not old @is_using(:drill) { has_same_heat(sheet, old sheet) }
  claim identical(self, Hand { ..old self, drill: @drill })

  // On a trial, the drill has to be planted in the start mark, and heats nothing outside it.
  claim if @ration is some(ration) {
    has_same_heat_outside(ration.start, sheet, old sheet)
      and (ration.start.holds_place(@drill.tip) or has_same_heat(sheet, old sheet))
  }

  @drill.tick(seconds, @is_using(:drill))
  if @is_heating() {
    sheet.warm(@drill.tip, Tool.drill.reach, @drill.friction() * seconds, within: @ration?.start)
  }
}
