// Dust that has landed slides down slopes, until it gathers in the pits.
import ./dice { Dice }
import ./dust { Grains }
import ./field { Field }
import ./grid { Cell, below, beside, cell_count }
import ./room { admits_lying_grain }

// Dust stays on a slope that drops by no more than this many grains' depth from one column to the
// next.
const repose = dust.capacity + 3

pub fn step(edit field: Field, edit dice: Dice) {
  claim identical(field, Field { ..old field, dust: field.dust })
  claim field.dust.pouch == old field.dust.pouch

  // Going from the bottom up keeps a grain from moving twice in one step.
  for cell in reverse 0..cell_count {
    if field.dust.cells[cell] > 0 and not field.is_solid(cell) {
      slide(edit field, cell, edit dice)
    }
  }
}

fn slide(edit field: Field, cell: Cell, edit dice: Dice) {
  if below(cell) is some(under) and admits_lying_grain(field, under) {
    field.dust.shift(cell, under, dust.capacity)
    return
  }

  // A few grains cling to a steep wall for a while, and stain it.
  grains = field.dust.cells[cell]
  if not dice.chance(if grains > 2 { 0.4 } else { 0.004 }) { return }
  next = beside(cell, if dice.chance(0.5) { -1 } else { 1 })
  if field.is_solid(next) { return }
  excess = grains - field.dust.cells[next] + room_under(field, next) - repose
  if excess > 0 {
    field.dust.shift(cell, next, Grains(min((excess + 1) / 2, dust.capacity)))
  }
}

// How many grains would fit in the two cells under this one.
fn room_under(field: Field, cell: Cell) -> Int {
  var room = 0, lowest = cell
  for _ in 0..2 {
    lowest = below(lowest) else break
    if field.is_solid(lowest) { break }
    room += field.dust.room_in(lowest)
  }

  room
}
