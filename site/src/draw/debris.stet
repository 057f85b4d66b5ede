// Dust and stones.
import shading { Quad, Rgba, Vec2, direction, modulo, noise, rgb, saturate, smoothstep, vec2 }
import ../dust { Mote }
import ../grid { columns }
import ../slab { Pose, Shape }
import ../stones { StoneSet, Stones, only }
import ./maps { Maps, read }
import ./patterns { facet_at, rough }
import ./sky { Sky }

const ochre = rgb(0.34, 0.115, 0.02)
const umber = rgb(0.06, 0.022, 0.012)

// A little dust is a scatter of rusty specks, and a lot is a solid, dark heap.
pub fn dust_at(maps: Maps, sky: Sky, at: Vec2) -> Rgba? {
  cell = read(maps.cells, at)

  // Dust lies in the cell above the snow, and reading from there lets it stain the surface.
  amount = max(cell.g, min(read(maps.cells, at - vec2(0, 1)).g, 0.25) * cell.r)
  if amount < 0.002 or at.y < 0 { return none }

  grain = noise(at * 1.9) * 0.6 + noise(at * 4.3) * 0.4
  coverage =
    smoothstep(-0.12, 0.12, amount.sqrt() * 1.25 + 0.02 - grain) * smoothstep(0, 0.03, amount)
  sun = smoothstep(4, 0, maps.shadow_depth(sky, at))
  color = ochre.mix(umber, smoothstep(0.1, 1, amount) * (1.15 - grain * 0.7) * (1 - sun * 0.45))
  (color * (sky.skylight * 0.9 + sky.sunlight * (sun * 0.4))).with_alpha(coverage)
}

// A mote may have been thrown in any lap of the field.
pub fn mote_quad(mote: Mote) -> Quad {
  at = vec2(modulo(mote.at.x, F32(columns)), mote.at.y)
  Quad.stroke(at - mote.velocity * 0.6, at + 0.01, 0.36)
}

pub fn mote_color(sky: Sky, uv: Vec2) -> Rgba {
  (ochre * (sky.skylight + sky.sunlight + 0.5)).with_alpha(
    smoothstep(0.55, 0.2, (uv - 0.5).length())
  )
}

pub data Placed { shape: Shape, pose: Pose }

pub fn placed(stones: Stones, wanted: StoneSet) -> List<Placed> {
  var all = List<Placed>()
  for id, stone in stones.all {
    pose = stone.pose else continue
    if wanted & only(id) != 0 { all.push(Placed { shape: stone.shape, pose }) }
  }

  all
}

pub fn Placed.quad(self) -> Quad {
  Quad.rectangle(@pose.center, @shape.half_size * 2 + 5, @pose.angle)
}

// A stone is drawn a little larger than it is, so that it beds into the snow.
pub fn Placed.color_at(self, maps: Maps, sky: Sky, at: Vec2) -> Rgba? {
  local = @pose.to_local(at)
  on_stone = local + @shape.seed * 200
  distance = @shape.distance(local) - 1.2 + noise(on_stone * 0.45) * 0.7
  if distance > sky.pixel { return none }

  facet = facet_at(on_stone / vec2(8, 3.6))
  bulge = (local / @shape.half_size).rotate(direction(@pose.angle))
  facing = bulge * 0.8 + direction(facet.tone * 40) * 0.4
  rock = rgb(0.2, 0.1, 0.065).mix(rgb(0.12, 0.1, 0.11), @shape.seed)
    * (0.45 + rough(on_stone * vec2(0.25, 0.9)) * 1.1)
    * (0.6 + smoothstep(0, 0.1, facet.border) * 0.4)

  // The underside is lit by the snow.
  in_sun = smoothstep(@shape.half_size.y * 1.6, 0, maps.shadow_depth(sky, at))
  sun = sky.sunlight * (
    saturate(facing.dot(-sky.heading) + 0.15) * in_sun * (1.3 + smoothstep(-1.2, 0, distance) * 2.5)
  )
  glow = rgb(0.25, 0.9, 2.2) * saturate(facing.y).powi(2)
  (rock * (sun + (glow + 0.4) * sky.skylight)).with_alpha(sky.coverage(distance))
}
