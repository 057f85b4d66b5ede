// The light at one moment, by which everything is colored, and the sky that it comes from.
import shading { Camera2d, Rgb, Vec2, exp, rgb, saturate, sin, smoothstep }
import ../framing
import ../snow
import ../world { World }
import ./patterns { speck_near }

// `pixel` is the size of one pixel, in cells. `night` and the fields after it run from 0 to 1.
pub data Sky {
  time: F32,
  camera: Camera2d,
  pixel: F32,
  sun_at: Vec2,
  heading: Vec2,
  sunlight: Rgb,
  skylight: Rgb,
  night: F32,
  twilight: F32,
  humidity: F32,
  overcast: F32,
}

pub fn Sky.new(world: World, time: F32, camera: Camera2d, pixel: F32) -> Sky {
  (sun, overcast) = (world.sun(), world.overcast())
  night = smoothstep(0.2, -0.6, sun.height)
  twilight = smoothstep(0.7, 0.25, sun.height) * (1 - night) * (1 - overcast)
  gold = rgb(2.0, 0.62, 0.08).mix(rgb(1.9, 0.98, 0.17), smoothstep(0.3, 1, sun.height))
  Sky {
    time,
    camera,
    pixel,
    sun_at: framing.origin + sun.place,
    heading: sun.heading(),
    sunlight: gold * (smoothstep(0, 0.3, sun.height) * (1 - overcast)),
    skylight: rgb(1, 1, 1).mix(rgb(0.66, 0.66, 0.8), twilight).mix(rgb(0.16, 0.26, 0.46), night),
    night,
    twilight,
    humidity: saturate(F32(world.field.snow.vapor) / F32(snow.supply) * 3.3),
    overcast,
  }
}

// 1 inside a shape and 0 outside it, with an edge that's one pixel wide.
pub fn Sky.coverage(self, distance: F32) -> F32 { saturate(0.5 - distance / @pixel) }

// The air alone. At this height it's dark overhead, even at noon.
fn Sky.air(self, at: Vec2) -> Rgb {
  low = exp((min(at.y, 90) - 90) / 62)
  day = rgb(0.002, 0.016, 0.095).mix(rgb(0.07, 0.27, 0.68), low)
  from_sun = (at - @sun_at).length()
  blue = day * @skylight * (1 - @night * 0.6)
    + rgb(0.05, 0.14, 0.25) * (exp(-from_sun / 45) * (1 - @night))
  afterglow = @twilight * smoothstep(0.1, 0.95, low) * (0.45 + 0.9 * exp(-from_sun / 150))
  blue.mix(rgb(1.6, 0.66, 0.1), saturate(afterglow * afterglow))
}

pub fn Sky.color_at(self, at: Vec2) -> Rgb {
  from_sun = (at - @sun_at).length()
  disc = smoothstep(6.2, 5.4, from_sun) * 7 + exp(-from_sun / 6.5) * 2.2
  @air(at)
    + rgb(2, 1.2, 0.35) * (disc * (1 - @night) * (1 - @overcast))
    + rgb(0.8, 0.9, 1.2) * (@stars(at) * @night)
}

fn Sky.stars(self, at: Vec2) -> F32 {
  star = speck_near(at / 7)
  twinkle = 1.6 + 0.6 * sin(@time * 3 + star.brightness * 900)
  star.brightness.powi(9) * twinkle * smoothstep(0.08, 0, star.distance)
}
