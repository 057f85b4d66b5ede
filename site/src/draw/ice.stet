// The snow, which is drawn as old, glassy ice: blue in its depths, and gold where the sun is on it.
import shading { Rgb, Rgba, Vec2, direction, exp, rgb, saturate, sin, smoothstep, vec2 }
import ./maps { Maps, ground, outline, read }
import ./patterns { Facet, joined, lap, repeating_facet_at, rough, speck_near }
import ./sky { Sky }

// Facets are this many cells across and down.
const facet_size = vec2(5, 13)

pub fn color_at(maps: Maps, sky: Sky, at: Vec2) -> Rgba? {
  fill = read(maps.cells, at).r
  coverage = sky.coverage(max((outline - fill) * 2.5, at.y - ground))
  if coverage == 0 { return none }

  facet = repeating_facet_at(at / facet_size, lap / facet_size.x)
  blurs = read(maps.blurs, at)
  thinness = saturate((1 - blurs.g) * 1.6)
  facing = facing_at(maps, at) + direction(facet.tone * 40) * 0.25

  // Light turns blue as it soaks in.
  daylight = saturate(sky.sunlight.r)
  soaked = rgb(0.3, 1.3, 1.7) * blurs.a + rgb(0.025, 0.2, 0.3) * shafts(maps, sky, at)
  crust = rgb(0.2, 0.45, 0.75) * smoothstep(0.9, 0.3, fill)
  shaded = (body_color(at, facet, thinness, facing) + crust) * sky.skylight
    + soaked * (daylight * (0.75 + facet.tone * 0.5))

  // Blue and gold mix to gray, so each facet goes pale first, and then turns gold all at once.
  skin = maps.sun_in_snow(sky, at, 2) * daylight
  sun = max(skin * 0.7, flank_light(maps, sky, at, facing) * (0.35 + facet.tone * 0.9) * daylight)
  pale = shaded + rgb(0.5, 0.62, 0.55) * (smoothstep(0, 0.35, sun) * sky.skylight.g)
  gold = (sky.sunlight + rgb(0, 0.04, 0.1)) * (0.4 + sun * 0.9 + skin * 1.3)
  lit = pale.mix(gold, smoothstep(0.2, 0.42, sun))
  (lit + glitter(sky, at) * thinness).with_alpha(coverage)
}

// The way that the nearest surface faces. It flips along the middle of a blade, which gives that
// a ridge, and it fades to nothing deep in the snow.
fn facing_at(maps: Maps, at: Vec2) -> Vec2 {
  across = read(maps.blurs, at - vec2(1, 0)) - read(maps.blurs, at + vec2(1, 0))
  down = read(maps.blurs, at - vec2(0, 1)) - read(maps.blurs, at + vec2(0, 1))
  slope = vec2(across.r + across.g * 0.3, down.r * 0.6 + down.g * 0.1)
  slope / (slope.length() + 0.012)
}

// When one side of a blade is in the sun, the light reaches in as far as its ridge.
fn flank_light(maps: Maps, sky: Sky, at: Vec2, facing: Vec2) -> F32 {
  sunward = smoothstep(0, 0.2, facing.dot(-sky.heading))
  surface = at + facing * (0.5 + saturate(read(maps.blurs, at).r - 0.5) * 10)
  is_lit = smoothstep(0.1, 0.6, maps.sun_in_snow(sky, surface, 6))
  sunward * is_lit * read(maps.blurs, at + facing * vec2(2.5, 0)).b * (0.5 + facing.x.abs() * 4.5)
}

// Sunbeams go on into the ice, spreading as they fade, so that the shadows of stones show there
// too.
fn shafts(maps: Maps, sky: Sky, at: Vec2) -> F32 {
  var sum: F32 = 0
  for k in -3..=3 { sum += maps.sun_in_snow(sky, at + vec2(F32(k) * 0.9, 0), 38) }
  sum / 7
}

// Each year's snow left a band, and the lowest have been pressed into dark ice.
fn body_color(at: Vec2, facet: Facet, thinness: F32, facing: Vec2) -> Rgb {
  bands = joined(at.x, x => {
    layer = at.y + (rough(vec2(x * 0.012, at.y * 0.02)) - 0.5) * 9 + facet.tone * 1.2
    rough(vec2(x * 0.003, layer * 0.17))
  })

  deep = rgb(0.035, 0.17, 0.5).mix(rgb(0.005, 0.04, 0.19), smoothstep(70, 190, at.y))
  turned = smoothstep(-0.8, 0.8, facing.x * 0.7 - facing.y)
  carved = rgb(0.04, 0.17, 0.62).mix(rgb(0.26, 0.56, 1.05), turned)
  seam = smoothstep(0.06, 0, facet.border) * facet.tone * 0.35
  bubble = speck_near(at / vec2(2.5, 4))
  bubbles =
    smoothstep(0.12, 0.05, bubble.distance) * smoothstep(1.4, 1.7, bubble.brightness + bands)
  (deep * (0.55 + bands * 0.9 + bubbles * 2)).mix(carved * (0.75 + bands * 0.5), thinness)
    * (0.88 + facet.tone * 0.24 + seam)
}

// Crystals flash one after another as the light moves.
fn glitter(sky: Sky, at: Vec2) -> Rgb {
  crystal = speck_near(at / 3.1)
  flash = saturate(sin(crystal.brightness * 700 + sky.time * 0.9)).powi(60)
  (sky.sunlight + 1.5) * (flash * exp(-crystal.distance * 20) * 5)
}
