// A hand that works on the sheet, and the tools that it can hold.
import shading { Vec2 }
import ./drill { Drill }
import ./sheet { Sheet, has_no_new_holes, has_same_heat, has_same_paper_and_air }
import ./stroke { Stroke }

// `reach` is the radius that a tool works on, in cells.
pub table Tool | label: Str  | reach: F32 | hint: Str {
  drill        | "Drill"     | 5          | "Hold the drill on the paper, and rub to and fro to twirl it faster."
  water        | "Water"     | 9          | "Paint damp patches. Embers have to go around them until they dry."
  awl          | "Air holes" | 3          | "Prick air holes in the glass. Embers will follow a trail of them."
  cloth        | "Cloth"     | 13         | "Blot up water and plug holes. Nothing mends char."
}

// Where a hand is on the sheet, what it holds, and whether it's pressing.
pub data Touch { at: Vec2, tool: Tool, is_pressed: Bool }

pub type Hand { pub readonly last: Touch? = none, pub readonly drill: Drill = Drill {} }

pub fn Hand.new() -> Hand { Hand {} }

pub fn Hand.move(edit self, touch: Touch, edit sheet: Sheet) {
  claim sheet.follows_from(old sheet)
  claim has_same_paper_and_air(sheet, old sheet) and has_same_heat(sheet, old sheet)
  claim if not (touch.tool == :awl and touch.is_pressed) { has_no_new_holes(sheet, old sheet) }

  // A hand that keeps still is reported on every frame, and has nothing more to paint.
  if @last == touch { return }

  dragged_from = if @is_using(touch.tool) { @last?.at } else { none }
  @last = touch
  if not touch.is_pressed { return }

  stroke = Stroke { from: dragged_from else touch.at, to: touch.at }
  match touch.tool {
    :drill if dragged_from is none => @drill.plant(touch.at)
    :drill => @drill.rub(stroke.length())
    :water => sheet.dampen(stroke, touch.tool.reach)
    :awl => {
      for point in stroke.points() { sheet.pierce(point) }
    }
    :cloth => sheet.wipe(stroke, touch.tool.reach)
  }
}

// The claims about heat and holes call this, so it's pinned down by a claim of its own.
pub fn Hand.is_using(self, tool: Tool) -> Bool {
  claim result == (@last?.tool == tool and @last?.is_pressed == true)

  @last is some(last) and last.is_pressed and last.tool == tool
}

pub fn Hand.tick(edit self, seconds: F32, edit sheet: Sheet) {
  claim sheet.follows_from(old sheet)
  claim has_same_paper_and_air(sheet, old sheet) and has_no_new_holes(sheet, old sheet)
  claim if not old @is_using(:drill) { has_same_heat(sheet, old sheet) }

  is_drilling = @is_using(:drill)
  @drill.tick(seconds, is_drilling)
  if is_drilling {
    sheet.warm(@drill.tip, Tool.drill.reach, @drill.friction() * seconds)
  }
}
