// What the shaders know of the sheet. Its cells are copied into textures, which a GPU can smooth
// and blur cheaply. Nothing here feeds back into the burning.
import graphics { Frame, Sampler, Texture }
import shading {
  Rgba, Vec2, direction, noise, vec2, rgb, rgba, smoothstep, sqrt, transparent, vec2,
}
import ./cell { Cell }
import ./haze { Haze }
import ./sheet { Sheet, thinnest_paper }

// `marks` holds what each cell is like, and `halos` holds blurred copies of that.
pub type Layers { size: Vec2, marks: Texture, halos: Texture, haze: Texture }

// What there is to see at one place. Each number is 0 where there's none of it, and about 1 where
// there's plenty. `scorch` surrounds char, `bloom` is an ember's glare, and `firelight` reaches
// farther.
pub data Spot {
  charred: F32,
  glow: F32,
  damp: F32,
  scorch: F32,
  bloom: F32,
  firelight: F32,
  afterglow: F32,
  smoke: F32,
}

pub fn Layers.render(edit frame: Frame, sheet: Sheet, haze: Haze) -> Layers {
  (grid, size) = (sheet.grid, sheet.size())
  marks = frame.render_to_texture(
    grid.width,
    grid.height,
    transparent,
    sampler: Sampler { repeats: false, srgb: false, most_mipmaps: 5 },
    (edit pass) => pass.fill_with_alpha(
      :replace,
      pixel => marks_of(grid.at(pixel.column(), pixel.row())),
    ),
  )
  halos = frame.render_to_texture(
    grid.width,
    grid.height,
    transparent,
    (edit pass) => pass.fill(pixel => {
      near = blur(marks, pixel.uv, size, radius: 6, mip_level: 1.3)
      far = blur(marks, pixel.uv, size, radius: 44, mip_level: 3.7)
      rgb(near.r, near.g, far.g)
    }),
  )

  Layers { size, marks, halos, haze: haze.texture }
}

// Only paper that has lost enough fuel to be char is drawn black.
fn marks_of(here: Cell) -> Rgba {
  charred = smoothstep(thinnest_paper, cell.char_fuel, F32(here.fuel))
  rgba(charred, sqrt(F32(here.glow) / 20), sqrt(F32(here.water) / cell.most_water), 0)
}

const blur_pairs = 10

// Turning by this angle each time spreads the samples evenly around a point.
const golden_angle: F32 = 2.4

fn blur(texture: Texture, uv: Vec2, size: Vec2, radius: F32, mip_level: F32) -> Rgba {
  var sum = transparent
  for k in 0..blur_pairs {
    offset = direction(F32(k) * golden_angle) * (radius * (F32(k) + 0.7) / blur_pairs) / size
    sum += texture.sample(uv + offset, mip_level) + texture.sample(uv - offset, mip_level)
  }

  sum / (blur_pairs * 2)
}

pub fn Layers.spot(self, at: Vec2) -> Spot {
  // The sheet is sampled a little way off, which makes edges ragged and hides the cells' squares.
  frayed = (at + (vec2(noise(at * 1.1), noise(at * 1.1 + 71)) - 0.5) * 1.1) / @size
  (marks, halos) = (@marks.sample(frayed), @halos.sample(at / @size))
  Spot {
    charred: marks.r,
    glow: marks.g,
    damp: marks.b,
    scorch: halos.r,
    bloom: halos.g,
    firelight: halos.b,
    afterglow: @haze.sample(frayed).r,
    smoke: @haze.sample(at / @size).g,
  }
}
