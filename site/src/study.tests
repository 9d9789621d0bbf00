test "every gesture stays on the sheet, whatever its shape" (seed: u16) {
  size = each(vec2(600, 320), vec2(200, 330), vec2(48, 48), vec2(2000, 48))
  for gesture in each(Study.all).gestures(size, seed) {
    // A drill stays at the first point, and the rest are only the rubbing.
    path = if gesture.tool == :drill { gesture.path[..1] } else { gesture.path[..] }
    expect path.all(at => 0 <= at.x <= size.x and 0 <= at.y <= size.y)
  }
}

test "a fire is lit at the downwind end, on a wide sheet and on a tall one" {
  size = each(vec2(600, 320), vec2(200, 330))
  study = each(Study.lace, Study.dying_wind, Study.islands, Study.weathervane, Study.maze)
  downwind = study.breeze(size, 0).vector().normalize_or_zero()
  expect (study.gestures(size, 1)[0].path[0] - size / 2).dot(downwind) > max(size.x, size.y) / 4
}

test "the dying wind begins strong and ends faint" {
  names = [F32(0), 60].map(seconds => Study.dying_wind.breeze(vec2(600, 320), seconds).name())
  expect names == ["strong", "faint"]
}

test "the tour goes round every study but the blank one" {
  expect Study.all.map(study => study.next().name)
    == ["dying_wind", "spiral", "islands", "weathervane", "still_air", "maze", "lace", "lace"]
}
