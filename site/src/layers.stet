// What the shaders know of the sheet. Its cells are copied into textures, which a GPU can smooth
// and blur cheaply. Nothing here feeds back into the burning.
import graphics { Frame, Texture }
import shading { Rgba, Vec2, black, exp, noise, rgba, smoothstep, sqrt, transparent, vec2 }
import ./cell { Cell }
import ./haze { Haze }
import ./sheet { Sheet, thinnest_paper }

// `sharp` holds what each cell is like. `near` is a blurred copy of it, and `far` is blurred more.
pub type Layers { size: Vec2, sharp: Texture, near: Texture, far: Texture, haze: Texture }

// What there is to see at one place. Each number is 0 where there's none of it, and about 1 where
// there's plenty. `scorch` surrounds char, `bloom` is an ember's glare, and `firelight` reaches
// farther.
pub data Spot {
  charred: F32,
  glow: F32,
  damp: F32,
  scorch: F32,
  bloom: F32,
  firelight: F32,
  afterglow: F32,
  smoke: F32,
}

pub fn Layers.render(edit frame: Frame, sheet: Sheet, haze: Haze) -> Layers {
  (grid, size) = (sheet.grid, sheet.size())
  sharp = frame.render_to_texture(grid.width, grid.height, transparent, (edit pass) => {
    pass.fill_with_alpha(:replace, pixel => look_of(grid.at(pixel.column(), pixel.row())))
  })

  near = blur(edit frame, sharp, vec2(1, 1) / size)
  far = blur(edit frame, near, vec2(5.5, 5.5) / size)
  Layers { size, sharp, near, far, haze: haze.texture }
}

// Paper darkens as it loses fuel. The darkest scorched paper looks black, though it isn't char and
// can be lit again.
fn look_of(here: Cell) -> Rgba {
  // A cell that's just been wetted only goes out at the next tick, and a frame may come first.
  glow = if here.water > 0 { 0 } else { here.glow }
  rgba(
    smoothstep(thinnest_paper, cell.char_fuel, F32(here.fuel)),
    sqrt(F32(glow) / 20),
    sqrt(F32(here.water) / cell.most_water),
    F32(here.oxygen) / cell.fresh_air,
  )
}

fn blur(edit frame: Frame, texture: Texture, spacing: Vec2) -> Texture {
  along_rows = smear(edit frame, texture, vec2(spacing.x, 0))
  smear(edit frame, along_rows, vec2(0, spacing.y))
}

// Averages each pixel with those up to eight strides away, giving the nearest the most weight.
fn smear(edit frame: Frame, texture: Texture, stride: Vec2) -> Texture {
  frame.render_to_texture(
    texture.width,
    texture.height,
    transparent,
    (edit pass) => pass.fill(pixel => {
      var sum = black, total_weight: F32 = 0
      for k in -8..=8 {
        weight = exp(F32(k * k) * -0.055)
        sum += texture.sample(pixel.uv + stride * F32(k)).rgb() * weight
        total_weight += weight
      }

      sum / total_weight
    }),
  )
}

pub fn Layers.spot(self, at: Vec2) -> Spot {
  uv = at / @size

  // Sharp things are looked up a little way off, which frays their edges and hides the cells.
  frayed = uv + (vec2(noise(at * 1.1), noise(at * 1.1 + 71)) - 0.5) * 1.1 / @size
  (sharp, near) = (@sharp.sample(frayed), @near.sample(uv))
  Spot {
    charred: sharp.r,
    glow: sharp.g,
    damp: sharp.b,
    scorch: near.r,
    bloom: near.g,
    firelight: @far.sample(uv).g,
    afterglow: @haze.sample(frayed).r,
    smoke: @haze.sample(uv).g,
  }
}

pub fn Layers.oxygen_at(self, at: Vec2) -> F32 { @sharp.sample(at / @size).a }
