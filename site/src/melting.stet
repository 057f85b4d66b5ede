// The viewer melts a small circle of snow by hand.
import shading { Vec2, vec2 }
import ./grid { Cell, Row, cell_at, whole }
import ./snow { Snowpack }

pub const radius: F32 = 5

// A row is melted from its middle outward, so that what has to stay makes an arch.
const middle_outward: [Int; 11] = [0, -1, 1, -2, 2, -3, 3, -4, 4, -5, 5]

pub fn melt(edit pack: Snowpack, at: Vec2) {
  for cell in circle(at) { pack.melt(cell) }
}

// The top row comes first, so that each cell is relieved of its load before its own turn.
fn circle(at: Vec2) -> List<Cell> {
  var cells = List<Cell>()
  for y in whole(at.y - radius)..=whole(at.y + radius) {
    row = Row.of(y) else continue
    for aside in middle_outward {
      column = whole(at.x) + aside
      is_near = (vec2(F32(column), F32(row)) + 0.5 - at).length() <= radius
      if is_near { cells.push(cell_at(column, row)) }
    }
  }

  cells
}
