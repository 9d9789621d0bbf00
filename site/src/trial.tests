test "each trial has the marks and supplies that it should, and its marks lie apart on the paper" {
  expect Trial.all.map(it => (it.rings().size, it.flowers().size, it.drops, it.holes))
    == [(1, 0, 0, 0), (1, 3, 8, 0), (3, 0, 0, 12), (2, 4, 2, 4)]

  marks = each(Trial.all).marks()
  for k, mark in marks {
    expect mark.radius <= min(mark.x, mark.y) and Int(max(mark.x, mark.y)) + mark.radius <= side
    for other in marks[..k] {
      expect (mark.center() - other.center()).length() > F32(mark.radius + other.radius)
    }
  }
}
