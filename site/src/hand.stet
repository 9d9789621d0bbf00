// A hand that works on the sheet.
import shading { Vec2 }
import ./drill { Drill }
import ./sheet { Sheet }

// Where a hand is on the sheet, and whether it's pressing.
pub data Touch { at: Vec2, is_pressed: Bool }

pub type Hand { pub readonly last: Touch? = none, pub readonly drill: Drill = Drill {} }

pub fn Hand.new() -> Hand { Hand {} }

pub fn Hand.move(edit self, touch: Touch) {
  if @last is some(last) and last.is_pressed {
    @drill.rub((touch.at - last.at).length())
  } else if touch.is_pressed {
    @drill.plant(touch.at)
  }

  @last = touch
}

pub fn Hand.tick(edit self, seconds: F32, edit sheet: Sheet) {
  is_drilling = @last?.is_pressed == true
  @drill.tick(seconds, is_drilling)
  if is_drilling { sheet.warm(@drill.tip, @drill.friction() * seconds) }
}
