// The shape of a slab of stone, and where it lies. Lengths are in cells.
import math { tau }
import shading { Vec2, direction, modulo, random, vec2 }
import ./grid { Cell, Row, cell_at, columns }

const corner_count = 10

// The corners go clockwise around the slab's own center, and `angle` turns it clockwise.
pub data Shape { corners: [Vec2; corner_count], half_size: Vec2, seed: F32 }

// `speed` is how far the slab sank in the last step.
pub data Pose { center: Vec2, angle: F32 = 0, speed: F32 = 0 }

// Every third stone is a boulder, and the rest are long and flat.
pub fn Shape.new(number: u8) -> Shape {
  seed = Int(number) * 100
  half_size = if number % 3 == 1 {
    vec2(12 + random(seed) * 4, 7.5 + random(seed + 1) * 2)
  } else {
    vec2(17 + random(seed) * 9, 4.5 + random(seed + 1) * 1.5)
  }

  // The corners lie on a squared-off ellipse, which keeps the shape convex however they're spaced.
  var corners = [Vec2.zero(); corner_count]
  for k in 0..corner_count {
    around = direction((F32(k) + random(seed + 2 + k) * 0.8 - 0.4) / F32(corner_count) * tau)
    corners[k] = around / (around.x.abs().powi(3) + around.y.abs().powi(3)).cbrt() * half_size
  }

  Shape { corners, half_size, seed: random(seed + 50) }
}

// How far a point is outside the nearest face, in the slab's own axes. It's negative inside.
pub fn Shape.distance(self, at: Vec2) -> F32 {
  var farthest: F32 = -1000
  for face in 0..corner_count { farthest = max(farthest, @distance_from(face, at)) }
  farthest
}

type Face = Int where 0 <= it < corner_count

fn Shape.distance_from(self, face: Face, at: Vec2) -> F32 {
  edge = @corners[(face + 1) % corner_count] - @corners[face]
  (at - @corners[face]).cross(edge) / edge.length()
}

// Slabs are convex, so two are apart just when one of them has a face that the other lies beyond.
pub fn Shape.overlaps(self, pose: Pose, other: Shape, other_pose: Pose) -> Bool {
  pose.to_local(other_pose.center).length() < @half_size.length() + other.half_size.length()
    and not @has_face_clear_of(pose, other, other_pose)
    and not other.has_face_clear_of(other_pose, self, pose)
}

fn Shape.has_face_clear_of(self, pose: Pose, other: Shape, other_pose: Pose) -> Bool {
  (center, turn) = (pose.to_local(other_pose.center), direction(other_pose.angle - pose.angle))
  for face in 0..corner_count {
    if other.corners.all(corner => @distance_from(face, center + corner.rotate(turn)) >= 0) {
      return true
    }
  }

  false
}

// Points around the edge, no more than a cell apart.
pub fn Shape.probes(self) -> List<Vec2> {
  var points = List<Vec2>()
  for k in 0..corner_count {
    add_line(edit points, @corners[k], @corners[(k + 1) % corner_count])
  }

  points
}

fn add_line(edit points: List<Vec2>, from: Vec2, to: Vec2) {
  count = (to - from).length().ceil().to_int_clamped(1, 100)
  for k in 0..count { points.push(from.mix(to, F32(k) / F32(count))) }
}

// Half the size of an upright box that holds the slab when it's turned by this angle.
pub fn Shape.reach(self, angle: F32) -> Vec2 {
  turn = direction(angle).abs()
  vec2(@half_size.dot(turn), @half_size.dot(vec2(turn.y, turn.x)))
}

// The cells whose centers the slab covers.
pub fn Shape.footprint(self, pose: Pose) -> List<Cell> {
  reach = @reach(pose.angle)
  (low, high) = (pose.center - reach, pose.center + reach)
  var cells = List<Cell>()
  for y in grid.whole(low.y)..=grid.whole(high.y) {
    row = Row.of(y) else continue
    for column in grid.whole(low.x)..=grid.whole(high.x) {
      if @distance(pose.to_local(vec2(F32(column), F32(row)) + 0.5)) < 0 {
        cells.push(cell_at(column, row))
      }
    }
  }

  cells
}

// A place on the field in the slab's own axes, going the shorter way around the field.
pub fn Pose.to_local(self, at: Vec2) -> Vec2 {
  half = F32(columns / 2)
  from_center = vec2(modulo(at.x - @center.x + half, F32(columns)) - half, at.y - @center.y)
  from_center.rotate(direction(-@angle))
}

// The same pose after a move, with its center brought back between the field's ends.
pub fn Pose.moved(self, by: Vec2, turn: F32 = 0) -> Pose {
  Pose {
    center: vec2(modulo(@center.x + by.x, F32(columns)), @center.y + by.y),
    angle: @angle + turn,
    speed: max(by.y, 0),
  }
}
