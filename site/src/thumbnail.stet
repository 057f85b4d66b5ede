// What the shelf shows of a world: its whole field, as outlines for an SVG, and two of its figures.
import ./grid { Cell, cell_at, columns, rows }
import ./readout { Readout }
import ./world { World }

pub data Thumbnail { day: Int, share_of_snow: Int, snow: Text, stones: Text, dust: Text }

pub fn Thumbnail.of(world: World) -> Thumbnail {
  (field, readout) = (world.field, Readout.of(world))
  Thumbnail {
    day: readout.day,
    share_of_snow: readout.snow,
    snow: strokes(cell => field.snow.has(cell)),
    stones: strokes(cell => field.stones.covers(cell)),
    dust: strokes(cell => field.dust.cells[cell] > 0),
  }
}

// A path that has an upright stroke, one cell wide, through each run of filled cells.
fn strokes(is_filled: fn(Cell) -> Bool) -> Text {
  var path = ""
  for column in 0..columns {
    var length = 0
    for row in 0..=rows {
      if row < rows and is_filled(cell_at(column, row)) {
        length += 1
      } else if length > 0 {
        path.add("M{column}.5 {row - length}v{length}")
        length = 0
      }
    }
  }

  path
}

test "the strokes reach every edge of the field, and leave the gaps open" {
  filled = [cell_at(0, 0), cell_at(0, 1), cell_at(0, 3), cell_at(639, 191)]
  expect strokes(cell => filled.has(cell)) == "M0.5 0v2M0.5 3v1M639.5 191v1"
  expect strokes(_ => false) == ""
}
