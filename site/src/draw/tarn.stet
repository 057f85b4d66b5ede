// The foreground: gravel, and the pool of meltwater that spreads over it and mirrors the field.
import graphics { Texture }
import shading { Rgb, Vec2, exp, mix, noise, rgb, saturate, smoothstep, sqrt, vec2 }
import ../framing
import ./maps { ground }
import ./patterns { facet_at, in_first_lap, joined, rough }
import ./sky { Sky }

// The mirror image is squeezed, so that a strip of water has room for the blades.
const foreshortening: F32 = 3

// `meltwater` is the share of all the snow that has run off as water.
pub fn color_at(scene: Texture, sky: Sky, meltwater: F32, pan: F32, at: Vec2) -> Rgb {
  out = max(at.y - ground, 0)

  // The ground is seen from a low angle, so whatever is nearer looks larger, and pans faster.
  nearness = 1 + out / 45
  middle = framing.origin.x
  place = in_first_lap(vec2((at.x - middle) / nearness + middle + pan, shading.ln(nearness) * 150))
  on_ground = place - vec2(middle, 0)
  pebble = facet_at(on_ground / 2.6)
  swell = joined(place.x, x => rough(vec2(x - middle, place.y) / vec2(60, 26)))
  land = swell + smoothstep(5, 0, out) * 0.3 + (pebble.tone - 0.5) * 0.07
  depth = mix(0.36, 0.95, sqrt(meltwater)) - land

  drift = vec2(sky.time * 0.25, -sky.time * 0.7)
  ripple = joined(place.x, x => noise(vec2(x - middle, place.y) * vec2(0.07, 0.55) + drift)) - 0.5
  mirrored = vec2(at.x + ripple * (0.8 + out * 0.07), ground - out * foreshortening + ripple * 3)
  reflection = scene.sample(framing.uv_of(sky.camera, mirrored)).rgb()
  water = reflection * rgb(0.42, 0.5, 0.6) * (0.9 + ripple * 0.4) * exp(-out / 90)

  top = saturate((pebble.center.y - on_ground.y / 2.6) * 1.6 + 0.3)
  gravel = rgb(0.014, 0.019, 0.034) * (0.5 + pebble.tone * 0.8)
    * smoothstep(-0.35, 0.3, pebble.border)
    * (sky.skylight * rgb(0.4, 0.7, 1.4) + sky.sunlight * (top * top * 0.9))
  gravel.mix(water, smoothstep(0, 0.012, depth) * (0.75 + smoothstep(0, 0.1, depth) * 0.25))
}
