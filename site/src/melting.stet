// The viewer melts a small circle of snow by hand.
import shading { Vec2, vec2 }
import ./grid { Cell, Row, cell_at, cell_count, row_of, whole }
import ./snow { Snowpack }

pub const radius: F32 = 5

// A row is melted from its middle outward, so that what has to stay makes an arch.
const middle_outward: [Int; 11] = [0, -1, 1, -2, 2, -3, 3, -4, 4, -5, 5]

pub spec fn is_melted_at(before: Snowpack, after: Snowpack, at: Vec2) -> Bool {
  is_melted_in(before, after, circle(at))
}

// Snow has become water and nothing else, and only in these cells. Any that's left there is as it
// was, and other snow would hang in the air without it.
spec fn is_melted_in(before: Snowpack, after: Snowpack, cells: [Cell]) -> Bool {
  after.vapor == before.vapor
    and after.water - before.water == before.cells.sum() - after.cells.sum()
    and every cell in 0..cell_count {
      is_kept = after.cells[cell] == before.cells[cell]
      if cells.has(cell) {
        after.cells[cell] == 0 or is_kept and after.is_only_footing(cell)
      } else {
        is_kept
      }
    }
}

pub fn melt(edit pack: Snowpack, at: Vec2) {
  claim is_melted_at(old pack, pack, at)

  cells = circle(at)
  for k, cell in cells {
    invariant is_melted_in(old pack, pack, cells[..k])

    pack.melt(cell)
  }
}

// The top row comes first, so that each cell is relieved of its load before its own turn.
fn circle(at: Vec2) -> List<Cell> {
  claim every later in 0..result.size {
    every earlier in 0..later { row_of(result[earlier]) <= row_of(result[later]) }
  }

  var cells = List<Cell>()
  for y in whole(at.y - radius)..=whole(at.y + radius) {
    row = Row.of(y) else continue
    for aside in middle_outward {
      column = whole(at.x) + aside
      is_near = (vec2(F32(column), F32(row)) + 0.5 - at).length() <= radius
      if is_near { cells.push(cell_at(column, row)) }
    }
  }

  cells
}
