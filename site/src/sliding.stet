// Dust drifts down through the air, and then slides down slopes until it gathers in the pits.
import shading { Vec2, vec2 }
import ./dice { Dice }
import ./dust { Grains, Mote }
import ./field { Field }
import ./grid { Cell, Row, below, beside, cell_at, cell_count, rows, whole }
import ./stones { StoneId }
import ./displacing

// A mote never falls more than a cell in a step, so it can't jump over anything.
const top_speed: F32 = 0.95

// Dust stays on a slope that drops by no more than this many grains' depth from one column to the
// next.
const repose = dust.capacity + 3

// Dust in the air falls past a stone that's held, as if it weren't there.
pub fn step(edit field: Field, edit dice: Dice, held: StoneId? = none) {
  claim identical(field, Field { ..old field, dust: field.dust })
  claim field.dust.pouch == old field.dust.pouch

  fly_motes(edit field, held, edit dice)

  // Going from the bottom up keeps a grain from moving twice in one step.
  for cell in reverse 0..cell_count {
    if field.dust.cells[cell] > 0 and not field.is_solid(cell) {
      slide(edit field, cell, edit dice)
    }
  }
}

// A mote after one step, and the cell that it settles in if it has come to rest.
data Flight { mote: Mote, landing: Cell? }

fn fly_motes(edit field: Field, held: StoneId?, edit dice: Dice) {
  flights = field.dust.motes.map(mote => fly(field, held, mote, dice.around(0.02)))
  field.dust.move_motes((index, edit mote) => {
    mote = flights[index].mote
    flights[index].landing
  })
}

// A mote goes sideways and then down, so it can't slip between the corners of a thin blade.
fn fly(field: Field, held: StoneId?, take mote: Mote, gust: F32) -> Flight {
  if not is_open(field, mote.at, held) {
    return Flight { mote, landing: room_at(field, mote.at, held) }
  }

  mote.velocity = vec2(mote.velocity.x * 0.93 + gust, min(mote.velocity.y + 0.035, top_speed))
  aside = mote.at + vec2(mote.velocity.x, 0)
  if is_open(field, aside, held) { mote.at = aside } else { mote.velocity.x = 0 }

  lower = mote.at + vec2(0, mote.velocity.y)
  if not is_open(field, lower, held) {
    return Flight { mote, landing: room_at(field, mote.at, held) }
  }

  mote.at = lower
  Flight { mote, landing: none }
}

// Whether a mote can be at a place, which may be in the sky above the grid.
pub fn is_open(field: Field, at: Vec2, held: StoneId? = none) -> Bool {
  row = Row.of(whole(at.y)) else return at.y < 0
  admits_mote(field, cell_at(whole(at.x), row), held)
}

// The cell at a place. If that's buried, it's the first one above it that has room. But where snow
// is in the way, a grain in a stone is left to be pushed out, and one in a heap goes around.
fn room_at(field: Field, at: Vec2, held: StoneId?) -> Cell {
  start = cell_at(whole(at.x), whole(at.y).clamp(0, rows - 1))
  var cell = start, is_through_snow = false
  while not admits_mote(field, cell, held) {
    cell = grid.above(cell) else break
    if field.snow.has(cell) { is_through_snow = true }
  }

  if field.snow.has(start) or not is_through_snow { return cell }
  if field.is_hiding_place(start, held) { return start }
  displacing.edge_of_heap(field, start) else cell
}

fn admits_mote(field: Field, cell: Cell, held: StoneId?) -> Bool {
  not field.snow.has(cell)
    and not field.stones.covers_without(cell, held)
    and field.dust.room_in(cell) > 0
}

fn slide(edit field: Field, cell: Cell, edit dice: Dice) {
  if below(cell) is some(under) and field.has_room(under) {
    field.dust.shift(cell, under, dust.capacity)
    return
  }

  // A few grains cling to a steep wall for a while, and stain it.
  grains = field.dust.cells[cell]
  if not dice.chance(if grains > 2 { 0.4 } else { 0.004 }) { return }
  next = beside(cell, if dice.chance(0.5) { -1 } else { 1 })
  if field.is_solid(next) { return }
  excess = grains - field.dust.cells[next] + room_under(field, next) - repose
  if excess > 0 {
    field.dust.shift(cell, next, Grains(min((excess + 1) / 2, dust.capacity)))
  }
}

// How many grains would fit in the two cells under this one.
fn room_under(field: Field, cell: Cell) -> Int {
  var room = 0, lowest = cell
  for _ in 0..2 {
    lowest = below(lowest) else break
    if field.is_solid(lowest) { break }
    room += field.dust.room_in(lowest)
  }

  room
}
