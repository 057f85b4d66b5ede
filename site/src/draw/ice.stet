// The snow, which is drawn as old, glassy ice: blue in its depths, and gold where the sun is on it.
import shading { Rgb, Rgba, Vec2, direction, exp, rgb, saturate, sin, smoothstep, vec2 }
import ./maps { Maps, outline, read, shadow_depth }
import ./patterns { Facet, facet_at, rough, speck_near }
import ./sky { Sky }

// Facets are this many cells across and down.
const facet_size = vec2(5.5, 14)

pub fn color_at(maps: Maps, sky: Sky, at: Vec2) -> Rgba? {
  fill = read(maps.cells, at).r
  coverage = sky.coverage((outline - fill) * 2.5)
  if coverage == 0 { return none }

  facet = facet_at(at / facet_size)
  blurs = read(maps.blurs, at)
  thinness = saturate((1 - blurs.g) * 1.7)
  facing = facing_at(maps, at) + direction(facet.tone * 40) * 0.3

  // Light turns blue as it soaks in.
  soaked = rgb(0.04, 0.85, 1.7) * (blurs.a * sky.sunlight.g * (1 + facet.tone))
  crust = rgb(0.3, 0.6, 0.9) * smoothstep(0.9, 0.3, fill) * 0.6
  shaded = (body_color(at, facet, thinness, facing) + crust) * sky.skylight + soaked

  gold = sky.sunlight * (0.6 + facet.tone * 0.35 + blurs.b * 3) + shaded * 0.12
  lit = shaded.mix(gold, gilding(maps, sky, at, facing) * saturate(sky.sunlight.r))
  (lit + glitter(sky, at) * (thinness + 0.1)).with_alpha(coverage)
}

// The way that the nearest surface faces. It flips along the middle of a blade, which gives that
// a ridge, and it fades to nothing deep in the snow.
fn facing_at(maps: Maps, at: Vec2) -> Vec2 {
  across = read(maps.blurs, at - vec2(1, 0)) - read(maps.blurs, at + vec2(1, 0))
  down = read(maps.blurs, at - vec2(0, 1)) - read(maps.blurs, at + vec2(0, 1))
  slope = vec2(across.r + across.g * 0.5, down.r * 0.5 + down.g * 0.2)
  slope / (slope.length() + 0.015)
}

// The skin that a sunbeam strikes is gold, and so is the flank of a blade that's turned to the sun.
fn gilding(maps: Maps, sky: Sky, at: Vec2, facing: Vec2) -> F32 {
  skin = smoothstep(2.6, 1.2, shadow_depth(maps.shadows, sky, at))
  sunward = smoothstep(0.05, 0.2, facing.dot(-sky.heading))
  nearby_light = read(maps.blurs, at + facing * vec2(2, 0)).b * (0.25 + facing.x.abs())
  max(skin, sunward * smoothstep(0.03, 0.075, nearby_light))
}

// Each year's snow left a band, and the lowest have been pressed into dark ice.
fn body_color(at: Vec2, facet: Facet, thinness: F32, facing: Vec2) -> Rgb {
  layer = at.y + (rough(at * vec2(0.012, 0.02)) - 0.5) * 14 + facet.tone * 0.8
  bands = rough(vec2(at.x * 0.004, layer * 0.2))
  deep = rgb(0.015, 0.2, 0.56).mix(rgb(0.003, 0.035, 0.19), smoothstep(70, 195, at.y))
  carved = rgb(0.035, 0.22, 0.7)
    .mix(rgb(0.3, 0.72, 1.15), smoothstep(-0.7, 0.8, facing.x * 0.7 - facing.y))
  seam = smoothstep(0.06, 0, facet.border) * facet.tone * (0.1 + thinness * 0.3)
  bubble = speck_near(at / vec2(3, 4))
  bubbles = smoothstep(0.1, 0.05, bubble.distance) * smoothstep(1.3, 1.7, bubble.brightness + bands)
  (deep * (0.5 + bands + bubbles * 2)).mix(carved * (0.7 + bands * 0.6), thinness)
    * (0.88 + facet.tone * 0.24 + seam)
}

// Crystals flash one after another as the light moves.
fn glitter(sky: Sky, at: Vec2) -> Rgb {
  crystal = speck_near(at / 3.1)
  flash = saturate(sin(crystal.brightness * 700 + sky.time * 0.9)).powi(60)
  (sky.sunlight + 1.2) * (flash * exp(-crystal.distance * 22) * 4)
}
