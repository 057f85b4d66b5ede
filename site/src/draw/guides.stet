// Marks that show what the viewer can do: the sun's path, its noon, and the reach of the tool.
import gpu
import graphics { RenderPass }
import shading { Quad, Vec2, rgb }
import ../framing
import ../hand { Tool }
import ../melting
import ../sun
import ../world { World }
import ./sky { Sky }

// A ring with no radius is a dot.
data Ring { center: Vec2, radius: F32, thickness: F32, strength: F32 }

const path_dots = 48

pub fn draw(edit pass: RenderPass, world: World, tool: Tool, sky: Sky) {
  pass.draw_quads(
    gpu.Buffer.of(rings(world, tool)),
    :alpha,
    ring => Quad.square(ring.center, ring.radius + 3),
    (pixel, ring) => {
      distance = ((pixel.position_2d() - ring.center).length() - ring.radius).abs() - ring.thickness
      rgb(2.2, 1.2, 0.3).with_alpha(sky.coverage(distance) * ring.strength)
    },
  )
}

fn rings(world: World, tool: Tool) -> List<Ring> {
  noon = framing.origin + world.path.noon()
  is_on_noon = world.hand.grip is :noon
    or world.hand.at is some(at) and (at - noon).length() < hand.noon_radius
  var all = List.filled_by(path_dots + 1, k => {
    passing = world.path.sun_at(F32(k) / F32(path_dots) * sun.daylight)
    strength = shading.smoothstep(0.15, 0.7, passing.height) * (if is_on_noon { 1 } else { 0.45 })
    Ring { center: framing.origin + passing.place, radius: 0, thickness: 0.45, strength }
  })

  all.push(Ring {
    center: noon,
    radius: if is_on_noon { 9 } else { 4.5 },
    thickness: 0.4,
    strength: 0.8,
  })

  if world.hand.at is some(at) and reach_of(tool) is some(radius) and not is_on_noon {
    all.push(Ring { center: at, radius, thickness: 0.3, strength: 0.7 })
  }

  all
}

table reach_of(tool: Tool) -> F32? {
  :brush          => hand.brush_radius
  :melt           => melting.radius
  :dust or :stone => none
}
