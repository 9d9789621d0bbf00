// One straight piece of the path that a hand takes across the sheet. A stroke, which runs from
// press to lift, is made of these.
import shading { Vec2, saturate }

pub data Segment { from: Vec2, to: Vec2 }

pub fn Segment.length(self) -> F32 { (@to - @from).length() }

// Points from one end to the other, no more than a cell apart.
pub fn Segment.points(self) -> List<Vec2> {
  gaps = @length().ceil().to_int_clamped(1, 4000)
  List.filled_by(gaps + 1, k => @from.mix(@to, F32(k) / F32(gaps)))
}

pub fn Segment.distance_to(self, point: Vec2) -> F32 {
  span = @to - @from
  along = saturate((point - @from).dot(span) / max(span.length_squared(), 0.0001))
  (point - @from - span * along).length()
}
