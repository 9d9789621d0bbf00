// One straight piece of the path that a hand takes across the sheet.
import shading { Vec2, saturate }

pub data Stroke { from: Vec2, to: Vec2 }

pub fn Stroke.length(self) -> F32 { (@to - @from).length() }

pub fn Stroke.distance_to(self, point: Vec2) -> F32 {
  span = @to - @from
  along = saturate((point - @from).dot(span) / max(span.length_squared(), 0.0001))
  (point - @from - span * along).length()
}
