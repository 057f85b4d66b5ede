// Patterns that the shaders share.
import shading { Vec2, floor, mix, modulo, noise, smoothstep, vec2 }
import ../grid { columns }

pub const lap = F32(columns)

// A number from 0 to 1 that looks random, for a point whose coordinates are whole.
pub fn hash(point: Vec2) -> F32 { noise(point) }

// Noise at four scales. Rotating by a long vector also scales, and hides the noise's grid.
pub fn rough(at: Vec2) -> F32 {
  noise(at) * 0.53
    + noise(at.rotate(vec2(1.7, 1.2))) * 0.27
    + noise(at.rotate(vec2(1.5, 4.1))) * 0.13
    + noise(at.rotate(vec2(-4.3, 8.1))) * 0.07
}

// Patterns that move with the field have to repeat with it, or they'd jump each time that the pan
// drops a lap.
pub fn in_first_lap(at: Vec2) -> Vec2 { vec2(modulo(at.x, lap), at.y) }

// A smooth pattern along the first lap, whose end fades into its start so as to leave no seam.
pub inline fn joined(column: F32, pattern: pure fn(F32) -> F32) -> F32 {
  share = smoothstep(lap - 40, lap, column)
  here = pattern(column)
  if share == 0 { here } else { mix(here, pattern(column - lap), share) }
}

// One of the irregular tiles, each about 1 across, that cover the plane. `tone` is its own random
// number, and `border` is about how far a place is from its edge.
pub data Facet { center: Vec2, tone: F32, border: F32 }

pub fn facet_at(at: Vec2) -> Facet { nearest_facet(at, square => hash(square)) }

// These repeat after a whole number of tiles across.
pub fn repeating_facet_at(at: Vec2, tiles: F32) -> Facet {
  nearest_facet(at, square => hash(vec2(floor(modulo(square.x + 0.5, tiles)), square.y)))
}

inline fn nearest_facet(at: Vec2, chance_in: pure fn(Vec2) -> F32) -> Facet {
  var center = at, tone: F32 = 0, nearest: F32 = 9, second: F32 = 9
  for k in 0..9 {
    square = at.map(floor) + vec2(F32(k % 3 - 1), F32(k / 3 - 1))
    chance = chance_in(square)
    point = square + vec2(chance, shading.fract(chance * 61))
    distance = (point - at).length()
    second = min(second, max(distance, nearest))
    if distance < nearest {
      (center, tone, nearest) = (point, shading.fract(chance * 17), distance)
    }
  }

  Facet { center, tone, border: second - nearest }
}

// Scattered dots, one to each square, whose `brightness` is mostly low.
pub data Speck { distance: F32, brightness: F32 }

pub fn speck_near(at: Vec2) -> Speck {
  square = at.map(floor)
  chance = hash(square)
  center = square + 0.25 + vec2(shading.fract(chance * 61), shading.fract(chance * 17)) * 0.5
  Speck { distance: (at - center).length(), brightness: chance }
}
