import math { tau }
import shading { vec2 }
import ./grid { cell_at, column_of, columns, row_of, rows }

test "a stone covers the cells where it lies, on both sides of the join" {
  var stones = Stones()
  stones.put(0, Pose { center: vec2(2, 50) })
  expect stones.covers(cell_at(12, 50)) and stones.covers(cell_at(-8, 50))
  expect not stones.covers(cell_at(2, 62))
  expect stones.near(vec2(635, 50), 0) == 0 and stones.near(vec2(2, 62), 0) is none

  stones.put(0, Pose { center: vec2(2, 50), angle: 1.57 })
  expect stones.covers(cell_at(2, 62)) and not stones.covers(cell_at(12, 50))
}

test "a stone that's taken away leaves another's cells covered" {
  var stones = Stones()
  stones.put(0, Pose { center: vec2(100, 50) })
  stones.put(1, Pose { center: vec2(100, 50) })
  expect (stones.in_pile(), stones.next_in_pile()) == (count - 2, some(2))

  stones.put(0, none)
  expect stones.covering[cell_at(100, 50)] == only(1)
  stones.put(1, none)
  expect stones.in_pile() == count and stones.covering.all(set => set == 0)
}

test "every shape is convex, so that its corners are on its outline" {
  shape = Shape.new(u8(each(0..count)))
  expect shape.corners.all(corner => shape.distance(corner).abs() < 0.01)
}

// How far a cell's center is inside a stone, at the least, going by its corners alone. This looks
// at no box around the stone, and tries it on each side of the join.
fn depth_inside(shape: Shape, pose: Pose, cell: Cell) -> F64 {
  (sine, cosine) = (F64(pose.angle).sin(), F64(pose.angle).cos())
  var deepest = -1000.0
  for lap in [-columns, 0, columns] {
    across = F64(column_of(cell) + lap) + 0.5 - F64(pose.center.x)
    down = F64(row_of(cell)) + 0.5 - F64(pose.center.y)
    (x, y) = (across * cosine + down * sine, down * cosine - across * sine)
    var depth = 1000.0
    for k, from in shape.corners {
      edge = shape.corners[(k + 1) % shape.corners.size] - from
      inward = F64(edge.x) * (y - F64(from.y)) - F64(edge.y) * (x - F64(from.x))
      depth = min(depth, inward / F64(edge.length()))
    }

    deepest = max(deepest, depth)
  }

  deepest
}

test "every stone covers just the cells inside its corners, however it lies" {
  set_time_limit(120s)
  id = each(0..count)
  center = each(vec2(0.3, 96.7), vec2(321.5, 4), vec2(633.1, F32(rows) - 5))
  var stones = Stones()
  for turn in 0..5 {
    pose = Pose { center, angle: (F32(turn) + F32(id) / F32(count)) / 5 * tau }
    stones.put(id, pose)
    shape = stones.all[id].shape
    for cell, set in stones.covering {
      // No stone is more than 60 cells long.
      across = (F32(column_of(cell)) - center.x).abs()
      is_far = 32 < across < F32(columns - 32) or (F32(row_of(cell)) - center.y).abs() > 32
      depth = if is_far { -1.0 } else { depth_inside(shape, pose, cell) }
      if depth.abs() > 0.001 {
        expect set == if depth > 0 { only(id) } else { 0 }
      }
    }
  }
}
