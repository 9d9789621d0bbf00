// Where things are in the window right now.
import page { Rect }
import shading { Vec2, vec2 }
import ./bench { Layout }
import ./world { cut_to_fit }

// The canvas fills the window.
pub fn window() -> Vec2 { size_of(box_of("#sheet")) }

// An empty element marks the room that's left for the sheet.
pub fn layout() -> Layout {
  room = box_of("#room")
  Layout { window: window(), room_at: vec2(F32(room.x), F32(room.y)), room: size_of(room) }
}

// The size in cells that a study would be cut to. Its room would be the whole stage, though a trial
// that's still on the bench has only a part.
pub fn study_size() -> Vec2 {
  (width, height) = cut_to_fit(size_of(box_of(".stage")))
  vec2(F32(width), F32(height))
}

fn box_of(selector: Str) -> Rect {
  page.rect(selector) else panic("the page always has {selector}")
}

fn size_of(box: Rect) -> Vec2 { vec2(F32(box.width), F32(box.height)) }
