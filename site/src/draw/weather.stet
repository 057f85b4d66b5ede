// Clouds, which gather as the snow turns to vapor, and the flakes that fall from them.
import gpu
import graphics { RenderPass }
import shading { Quad, Rgb, Vec2, exp, fract, mix, random, rgb, sin, smoothstep, vec2 }
import ./patterns { rough }
import ./sky { Sky }

pub fn over_clouds(behind: Rgb, sky: Sky, at: Vec2) -> Rgb {
  drifting = vec2(at.x / 110 - sky.time * 0.012, at.y / 15 + at.x / 260)
  wisps = rough(drifting * vec2(6, 2.5)) * 0.16
  density = rough(drifting)
    + wisps
    - mix(0.84, 0.58, sky.humidity)
    + sky.overcast * 0.6
    - smoothstep(-10, -70, at.y) * 0.16
  if density < 0 { return behind }

  // A cloud turns gold when it's near the sun, and at either end of the day.
  nearness = exp(-(at - sky.sun_at).length() / 60) * 1.6 + sky.twilight * 0.8
  fair =
    rgb(0.35, 0.6, 1).mix(rgb(2.2, 1.3, 0.4), smoothstep(0.25, 0.9, nearness) * (1 - sky.night))
  stormy = rgb(0.2, 0.34, 0.64).mix(rgb(0.05, 0.11, 0.28), smoothstep(0.1, 0.65, density))
  opacity = smoothstep(0, 0.34, density) * mix(0.6, 1, sky.overcast)
  behind.mix(fair.mix(stormy, smoothstep(0, 0.6, sky.overcast)) * sky.skylight, opacity)
}

const most_flakes: F32 = 2600

// `nearness` runs from 0 to 1.
data Flake { at: Vec2, nearness: F32 }

pub fn draw_flakes(edit pass: RenderPass, sky: Sky) {
  flakes =
    List.filled_by((sky.overcast * most_flakes).to_int_clamped(0, 10_000), k => flake(k, sky))
  pass.draw_quads(
    gpu.Buffer.of(flakes),
    :alpha,
    flake => Quad.stroke(
      flake.at,
      flake.at + vec2(0.5, 0.9) * flake.nearness,
      0.4 + flake.nearness * 0.9,
    ),
    (pixel, _) => rgb(1.1, 1.35, 1.8)
      .with_alpha(smoothstep(0.5, 0.1, (pixel.uv - 0.5).length()) * 0.85),
  )
}

// The time alone says where each flake is. One that leaves the window comes back on the other side.
fn flake(number: Int, sky: Sky) -> Flake {
  nearness = random(number * 3).powi(4)
  sway = sin(sky.time * 1.3 + F32(number)) * 3
  travel = (vec2(24, 42) * (sky.time * (0.7 + nearness * 1.5)) + vec2(sway, 0)) / sky.camera.size
  uv = (vec2(random(number * 3 + 1), random(number * 3 + 2)) + travel).map(fract)
  Flake { at: sky.camera.top_left + uv * sky.camera.size, nearness }
}
