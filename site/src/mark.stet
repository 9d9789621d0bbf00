// What's printed on a trial's sheet. A mark is only ink, so the cells never feel it.
import shading { Vec2, vec2 }

pub type Kind = start | ring | flower

// A circle, measured in cells from the sheet's top left corner.
pub data Mark { kind: Kind, x: u8, y: u8, radius: u8 }

pub fn Mark.center(self) -> Vec2 { vec2(F32(@x), F32(@y)) }
