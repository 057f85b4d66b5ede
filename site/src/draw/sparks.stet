// Draws the traces: gold glints of light, pale wisps of vapor, and water that seeps down through
// the ice.
import gpu
import graphics { RenderPass }
import shading { Quad, Rgba, Vec2, noise, rgb, saturate, smoothstep, vec2 }
import ../traces { Trace, glint_speed }
import ./maps { Maps, read }
import ./sky { Sky }

const glint_length: F32 = 30

pub fn draw(edit pass: RenderPass, all: [Trace], maps: Maps, sky: Sky) {
  pass.draw_quads(
    gpu.Buffer.of(all),
    :alpha,
    trace => quad(trace),
    (pixel, trace) => {
      at = pixel.position_2d()
      match trace.kind {
        :glint => glint(trace, sky, at)
        :wisp => wisp(trace, sky, at, pixel.uv)
        :drip => drip(trace, maps, pixel.uv, at)
      }
    },
  )
}

fn progress(trace: Trace) -> F32 { trace.age / F32(traces.lifetime) }

fn quad(trace: Trace) -> Quad {
  now = trace.from.mix(trace.to, progress(trace))
  match trace.kind {
    :glint => Quad.stroke(trace.from, trace.to + 0.01, 1)
    :wisp => Quad.rectangle(now, vec2(4, 11) * (1 + progress(trace) * 2.5), 0.5)
    :drip => Quad.stroke(now - vec2(0, 5), now, 0.5)
  }
}

// The whole stretch is covered by its quad, and the shader lights the part that the glint is on.
fn glint(trace: Trace, sky: Sky, at: Vec2) -> Rgba {
  heading = (trace.to - trace.from).normalize_or_zero()
  traveled = trace.start + (at - trace.from).dot(heading)
  behind = trace.age * glint_speed - traveled
  tail = smoothstep(-0.6, 0.6, behind) * saturate(1 - behind / glint_length).powi(2)
  line = sky.coverage((at - trace.from).cross(heading).abs() - 0.16)
  fade = smoothstep(0, 40, traveled) * smoothstep(1, 0.8, progress(trace))
  rgb(3, 1.9, 0.2).with_alpha(line * tail * fade * trace.strength * 0.8)
}

fn wisp(trace: Trace, sky: Sky, at: Vec2, uv: Vec2) -> Rgba {
  puff = smoothstep(0.5, 0, (uv - 0.5).length()) * noise(at * 0.3 + vec2(-sky.time, sky.time * 1.5))
  fade = smoothstep(0, 0.12, progress(trace)) * (1 - progress(trace)).powi(2)
  (rgb(0.6, 0.8, 1) * sky.skylight).with_alpha(puff * fade * 0.2)
}

fn drip(trace: Trace, maps: Maps, uv: Vec2, at: Vec2) -> Rgba {
  streak = uv.x.powi(2) * smoothstep(0.5, 0.1, (uv.y - 0.5).abs()) * smoothstep(1, 0.9, uv.x)
  rgb(0.7, 1.5, 2).with_alpha(streak * read(maps.cells, at).r * (1 - progress(trace)))
}
