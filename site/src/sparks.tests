import ./draft { Draft }

test "sparks start only where the paper glows, and the draft carries them off" {
  var sheet = Sheet(60, 60, 1), sparks = new(sheet)
  for _ in 0..100 { advance(edit sparks, sheet, vec2(1, 0), 0.02) }
  expect sparks.items().all(spark => spark.life == 0)

  sheet.warm(vec2(20, 20), 8, 30_000)
  sheet.step(Draft {})
  for _ in 0..100 { advance(edit sparks, sheet, Vec2.zero(), 0) }
  lit = sparks.items().filter(spark => spark.life > 0)
  expect lit.size > 10 and lit.all(spark => (spark.at - vec2(20, 20)).length() < 8)

  for _ in 0..20 { advance(edit sparks, Sheet(60, 60, 1), vec2(0, 1), 0.02) }
  expect sparks.items().filter(spark => spark.life > 0).all(spark => spark.velocity.y > 0)
}
