// One straight piece of the path that a hand takes across the sheet.
import shading { Vec2, saturate }

pub data Stroke { from: Vec2, to: Vec2 }

pub fn Stroke.length(self) -> F32 { (@to - @from).length() }

// Points from one end to the other, no more than a cell apart.
pub fn Stroke.points(self) -> List<Vec2> {
  gaps = @length().ceil().to_int_clamped(1, 4000)
  List.filled_by(gaps + 1, k => @from.mix(@to, F32(k) / F32(gaps)))
}

pub fn Stroke.distance_to(self, point: Vec2) -> F32 {
  span = @to - @from
  along = saturate((point - @from).dot(span) / max(span.length_squared(), 0.0001))
  (point - @from - span * along).length()
}
