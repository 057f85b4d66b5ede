// Small textures that describe the field to the shaders. They're made again for each frame.
import gpu
import graphics { Frame, Sampler, Texture }
import shading { Rgba, Vec2, clamp, exp, mix, rgba, saturate, smoothstep, transparent, vec2 }
import ../field { Field }
import ../grid { columns, rows }
import ./packing { pack }
import ./sky { Sky }

const size = vec2(F32(columns), F32(rows))
pub const ground = F32(rows)
const wrapping = Sampler { smooth: true, repeats: true, srgb: false, mipmaps: false }

// The outline of the snow is drawn where the smoothed cells are this full. Any higher, and a blade
// that's joined only at its cells' corners would come apart.
pub const outline: F32 = 0.26

// `cells` has snow in red, dust in green, and in blue whatever casts shade.
// `shadows` says how far down each sunbeam gets.
// `blurs` has a narrow and a wide blur of the snow, and then the same of the sunlight that it
// catches.
pub data Maps { cells: Texture, shadows: Texture, blurs: Texture }

pub fn Maps.new(edit frame: Frame, field: Field, sky: Sky) -> Maps {
  packed = gpu.Buffer.of(pack(field))
  raw = map_of(edit frame, at => unpack(packed, at))
  cells = map_of(edit frame, at => smooth(near => read(raw, near), at))
  shadows = frame.render_to_texture(columns * 2, 1, transparent, sampler: wrapping, (edit pass) => {
    pass.fill_with_alpha(
      :replace,
      pixel => follow_beam(at => read(cells, at), sky.heading, pixel.uv.x * size.x),
    )
  })

  caught = map_of(edit frame, at => catch_light(cells, shadows, sky, at))
  across = map_of(edit frame, at => blur(caught, at, vec2(1, 0)))
  Maps { cells, shadows, blurs: map_of(edit frame, at => blur(across, at, vec2(0, 1))) }
}

inline fn map_of(edit frame: Frame, texel: pure fn(Vec2) -> Rgba) -> Texture {
  frame.render_to_texture(columns, rows, transparent, sampler: wrapping, (edit pass) => {
    pass.fill_with_alpha(:replace, pixel => texel(pixel.uv * size))
  })
}

// A map wraps around from side to side, and its top and bottom rows go on for ever.
pub fn read(map: Texture, at: Vec2) -> Rgba {
  map.sample(vec2(at.x, clamp(at.y, 0.5, size.y - 0.5)) / size)
}

fn unpack(packed: gpu.Buffer<u32>, at: Vec2) -> Rgba {
  index = at.y.to_int_clamped(0, rows - 1) * columns + at.x.to_int_clamped(0, columns - 1)
  Rgba.from_bytes(packed.items().get(index) else 0)
}

// Each read falls where four cells meet, so this takes in nine. Dust is kept a little sharper, and
// so is shade, or a wall that's one cell thick would let the sun through.
// This and `follow_beam` read their map through a function, so that tests can run them on the CPU.
inline fn smooth(raw: pure fn(Vec2) -> Rgba, at: Vec2) -> Rgba {
  mean = (
    raw(at + vec2(0.5, 0.5)) + raw(at + vec2(-0.5, 0.5)) + raw(at + vec2(0.5, -0.5)) + raw(at - 0.5)
  ) / 4
  cell = raw(at)
  rgba(mean.r, mix(mean.g, cell.g, 0.4), max(mean.b, cell.b * 0.75), 1)
}

// Follows the sunbeam that comes in at the top of a column. Red is how far down it gets, and green
// is 1 if it ends in snow, which lets some of it through.
inline fn follow_beam(cells: pure fn(Vec2) -> Rgba, heading: Vec2, column: F32) -> Rgba {
  slope = heading.x / heading.y
  var depth: F32 = 0, light: F32 = 1, clearness: F32 = 0
  for k in 0..rows * 2 {
    y = F32(k) / 2
    cell = cells(vec2(column + y * slope, y))
    remaining = min(light, smoothstep(outline + 0.1, outline - 0.1, cell.b))
    clearness += (light - remaining) * saturate(cell.r / max(cell.b, 0.01))
    light = remaining
    if light == 0 { break }
    depth += light / 2
  }

  rgba(depth, clearness, 0, 1)
}

fn beam_through(shadows: Texture, sky: Sky, at: Vec2) -> Rgba {
  shadows.sample(vec2((at.x - at.y * sky.heading.x / sky.heading.y) / size.x, 0.5))
}

// How far a place is below the point where its sunbeam was stopped. It's negative in the sun.
pub fn Maps.shadow_depth(self, sky: Sky, at: Vec2) -> F32 {
  at.y - beam_through(@shadows, sky, at).r
}

// How much of a sunbeam has soaked through to a place in the snow, if it fades over `reach` cells.
pub fn Maps.sun_in_snow(self, sky: Sky, at: Vec2, reach: F32) -> F32 {
  soak(@shadows, sky, at, reach)
}

fn soak(shadows: Texture, sky: Sky, at: Vec2, reach: F32) -> F32 {
  beam = beam_through(shadows, sky, at)
  beam.g * exp(-max(at.y - beam.r, 0) / reach)
}

fn catch_light(cells: Texture, shadows: Texture, sky: Sky, at: Vec2) -> Rgba {
  fill = read(cells, at).r
  light = fill * soak(shadows, sky, at, 3)
  rgba(fill, fill, light, light)
}

// Red and blue are blurred over a few cells, and green and alpha over a few tens.
fn blur(map: Texture, at: Vec2, along: Vec2) -> Rgba {
  var sum = transparent, total: F32 = 0
  for k in -10..=10 {
    weight = exp(-F32(k * k) / 36)
    (near, far) = (read(map, at + along * (F32(k) * 0.6)), read(map, at + along * (F32(k) * 2)))
    sum += rgba(near.r, far.g, near.b, far.a) * weight
    total += weight
  }

  sum / total
}
