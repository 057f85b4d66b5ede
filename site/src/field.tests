import shading { vec2 }
import ./helpers/fields { level_field }
import ./slab { Pose }

// Level snow whose top is row 100, with these layers of dust in column 5, from that row upward.
fn dusted(layers: [dust.Grains]) -> Field {
  var field = level_field(100)
  for k, grains in layers { field.dust.place(cell_at(5, 100 - k), grains) }
  field
}

test "cover is the dust in a cell and on it, up to the first gap" {
  surface = cell_at(5, 100)
  expect dusted([]).cover_on(surface) == 0
  expect dusted([3, 16, 2]).cover_on(surface) == 21
  expect dusted([0, 5, 0, 16]).cover_on(surface) == 5
  expect dusted([3, 16, 16, 16]).cover_on(surface) == cover.blanket
}

test "dust that's in other snow, or on top of a stone, isn't cover" {
  var field = dusted([3, 4, 4])
  expect field.cover_on(cell_at(5, 101)) == 0

  field.stones.put(0, Pose { center: vec2(5, 96) })
  expect field.cover_on(cell_at(5, 100)) == 3
}

test "a heap lies on the snow under it, and dust that's still falling lies on nothing" {
  expect dusted([3, 16, 9]).under_dust(cell_at(5, 98)) == cell_at(5, 100)
  expect dusted([0, 0, 9]).under_dust(cell_at(5, 98)) == cell_at(5, 99)
}
