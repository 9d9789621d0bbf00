// Checks where the page's parts are in the window.
import test_tabs { BoundingBox }

// Each box is inside a window of this size, and clear of all the others.
pub fn expect_in_view_and_apart(boxes: [BoundingBox], width: Int, height: Int) {
  var misplaced = List<BoundingBox>()
  for k, box in boxes {
    is_inside = box.x >= 0
      and box.y >= 0
      and box.x + box.width <= F64(width)
      and box.y + box.height <= F64(height)
    if not (is_inside and boxes[..k].all(other => are_apart(box, other))) { misplaced.push(box) }
  }

  // The size is here so that a failure says which window it was.
  expect (width, height, misplaced) == (width, height, [])
}

fn are_apart(a: BoundingBox, b: BoundingBox) -> Bool {
  a.x + a.width <= b.x + 0.5
    or b.x + b.width <= a.x + 0.5
    or a.y + a.height <= b.y + 0.5
    or b.y + b.height <= a.y + 0.5
}
