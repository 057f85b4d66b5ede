// What lies behind the field: mountains, and other fields of blades at their feet.
import shading { Rgb, Vec2, exp, floor, fract, noise, rgb, saturate, smoothstep, vec2 }
import ./patterns { hash, rough }
import ./sky { Sky }
import ./weather

// A range stands up to `height` cells above `foot`, and `haze` is how much the air hides it.
data Range { foot: F32, height: F32, haze: F32 }

const far_range = Range { foot: 74, height: 76, haze: 0.3 }
const near_range = Range { foot: 128, height: 52, haze: 0.02 }

pub fn color_at(sky: Sky, at: Vec2) -> Rgb {
  var color = weather.over_clouds(sky.color_at(at), sky, at)
  if at.y < -10 { return color }

  color = over_mountains(color, sky, at, far_range)
  color = over_mountains(color, sky, at, near_range)
  for rank in 0..3 { color = over_blades(color, sky, at, F32(rank)) }

  // Falling snow hides the distance.
  color.mix(rgb(0.06, 0.12, 0.28) * sky.skylight, sky.overcast * 0.6 * smoothstep(-10, 40, at.y))
}

// Noise that's folded into sharp crests, from 0 to 1.
fn crests(at: Vec2) -> F32 {
  var sum: F32 = 0, weight: F32 = 0.54, place = at
  for _ in 0..5 {
    sum += (1 - (noise(place) * 2 - 1).abs()) * weight
    place = place.rotate(vec2(2.05, 0.35)) + 7
    weight *= 0.47
  }

  sum
}

fn over_mountains(behind: Rgb, sky: Sky, at: Vec2, range: Range) -> Rgb {
  Range { foot, height, haze } = range
  skyline = foot - crests(vec2(at.x / 190, foot + 0.4)).powi(2) * height
  coverage = sky.coverage(skyline - at.y)
  if coverage == 0 { return behind }

  // Ridges wander down from the summits, and the side of each that faces the sun catches it.
  below = at.y - skyline
  place = vec2(at.x / 190 + (rough(at / 14) - 0.5) * below / 260, foot + 0.4 + below / 420)
  slope = (crests(place - vec2(0.012, 0)) - crests(place + vec2(0.012, 0))) * 30
  sunward = smoothstep(0, 0.25, slope * shading.clamp((sky.sun_at.x - at.x) / 60, -1, 1))
  snowy = smoothstep(0.36, 0.5, rough(place * vec2(30, 22)) + 0.24 - below / 75)
  shade = rgb(0.005, 0.022, 0.09).mix(rgb(0.016, 0.065, 0.22), snowy)
  alpenglow = rgb(0.03, 0.1, 0.17).mix(rgb(0.7, 0.3, 0.03), sky.twilight) * saturate(sky.sunlight.r)
  lit = shade * sky.skylight
    + alpenglow * (sunward * (0.15 + snowy) * exp(-below / 20) * (0.4 + haze * 3))
  mist = rgb(0.004, 0.022, 0.095) * sky.skylight
  behind.mix(
    lit.mix(rgb(0.03, 0.12, 0.33) * sky.skylight, haze).mix(mist, smoothstep(4, 52, below)),
    coverage,
  )
}

// Each rank is nearer than the one before, so it's lower, larger and darker.
fn over_blades(behind: Rgb, sky: Sky, at: Vec2, rank: F32) -> Rgb {
  foot = 146 + rank * 20 + (noise(vec2(at.x / 90, rank * 5)) - 0.5) * 20
  (spacing, height) = (5 + rank * 3.5, 17 + rank * 10)
  along = (at.x - (foot - at.y) * 0.16) / spacing
  wandering = along + noise(vec2(along * 0.7, rank * 9)) * 0.9
  (blade, across) = (floor(wandering), fract(wandering) * 2 - 1)
  tip = height * (0.45 + hash(vec2(blade, rank)) * 0.55)
  up = (foot - at.y) / tip
  coverage = sky.coverage((across.abs() - (1 - up)) * spacing / 2)
  if coverage == 0 { return behind }

  sunward = smoothstep(-0.1, 0.1, across * -sky.heading.x * 4)
  mist = rgb(0.004, 0.022, 0.095) * (1 - rank * 0.2)
  ice = rgb(0.01, 0.06, 0.22).mix(rgb(0.025, 0.12, 0.33), sunward)
  lit = mist.mix(ice, smoothstep(-0.5, 1.1, up)) * sky.skylight
    + sky.sunlight * (sunward * saturate(up).powi(3) * 0.07)
  behind.mix(lit, coverage)
}
