// Specks of burning fiber, which fly off the embers and skitter downwind.
import gpu
import shading { Quad, Rgba, Vec2, direction, exp, random, smoothstep, vec2 }
import ./haze { drift_speed }
import ./paper { fire_color }
import ./sheet { Sheet }

// `life` is how many seconds a spark has left.
pub data Spark { at: Vec2 = Vec2.zero(), velocity: Vec2 = Vec2.zero(), life: F32 = 0, seed: u32 }

// There's a spark for every 140 cells, whatever the sheet's size.
pub fn new(sheet: Sheet) -> gpu.Buffer<Spark> {
  gpu.Buffer.filled_by(sheet.grid.cells.size / 140 + 1, k => Spark {
    seed: u32.wrap(k) *% 7_368_787,
  })
}

pub fn advance(edit sparks: gpu.Buffer<Spark>, sheet: Sheet, breeze: Vec2, seconds: F32) {
  (grid, size) = (sheet.grid, sheet.size())
  sparks.each((_, edit spark) => {
    spark.velocity = (breeze * drift_speed).mix(spark.velocity, exp(seconds * -2.5))
    spark.at += spark.velocity * seconds
    spark.life = max(spark.life - seconds, 0)

    // A spark that has gone out tries one cell in each frame, and starts again there if it glows.
    if spark.life == 0 {
      spark.seed = spark.seed +% 4
      spark.at = vec2(random(spark.seed), random(spark.seed +% 1)) * size
      spark.velocity = direction(random(spark.seed +% 2) * 6.3) * 50
      if grid.at(spark.at.x.to_int_clamped(0, 16_384), spark.at.y.to_int_clamped(0, 16_384)).glow
          > 6 {
        spark.life = 0.5 + random(spark.seed +% 3).powi(2) * 1.3
      }
    }
  })
}

pub fn Spark.quad(self) -> Quad {
  Quad.stroke(@at - @velocity * 0.06, @at, if @life > 0 { 0.7 } else { 0 })
}

pub fn Spark.color(self, uv: Vec2) -> Rgba {
  fire_color(0.7 + @life * 0.7)
    .with_alpha(smoothstep(0.5, 0.15, (uv - 0.5).length()) * smoothstep(0, 0.2, @life))
}
