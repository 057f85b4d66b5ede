import shading { vec2 }
import ./grid { cell_at }

test "a stone covers the cells where it lies, on both sides of the join" {
  var stones = Stones()
  stones.put(0, Pose { center: vec2(2, 50) })
  expect stones.covers(cell_at(12, 50)) and stones.covers(cell_at(-8, 50))
  expect not stones.covers(cell_at(2, 62))
  expect stones.near(vec2(635, 50), 0) == 0 and stones.near(vec2(2, 62), 0) is none

  stones.put(0, Pose { center: vec2(2, 50), angle: 1.57 })
  expect stones.covers(cell_at(2, 62)) and not stones.covers(cell_at(12, 50))
}

test "a stone that's taken away leaves another's cells covered" {
  var stones = Stones()
  stones.put(0, Pose { center: vec2(100, 50) })
  stones.put(1, Pose { center: vec2(100, 50) })
  expect (stones.in_pile(), stones.next_in_pile()) == (count - 2, some(2))

  stones.put(0, none)
  expect stones.covering[cell_at(100, 50)] == only(1)
  stones.put(1, none)
  expect stones.in_pile() == count and stones.covering.all(set => set == 0)
}

test "every shape is convex, so that its corners are on its outline" {
  shape = Shape.new(u8(each(0..count)))
  expect shape.corners.all(corner => shape.distance(corner).abs() < 0.01)
}
