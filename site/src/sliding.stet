// Dust drifts down through the air, and then slides down slopes until it gathers in the pits.
import shading { Vec2, vec2 }
import ./dice { Dice }
import ./dust { Grains, Mote }
import ./field { Field }
import ./grid { Cell, Row, below, beside, cell_at, cell_count, rows, whole }
import ./landing { Searches, admits_mote }
import ./stones { StoneId }

// A mote never falls more than a cell in a step, so it can't jump over anything.
const top_speed: F32 = 0.95

// Dust stays on a slope that drops by no more than this many grains' depth from one column to the
// next.
const repose = dust.capacity + 3

// Dust in the air falls past a stone that's held, as if it weren't there.
pub fn step(edit field: Field, edit dice: Dice, held: StoneId? = none) {
  claim identical(field, Field { ..old field, dust: field.dust })
  claim field.dust.pouch == old field.dust.pouch

  fly_motes(edit field, held, edit dice)

  // Going from the bottom up keeps a grain from moving twice in one step.
  for cell in reverse 0..cell_count {
    if field.dust.cells[cell] > 0 and not field.is_solid(cell) {
      slide(edit field, cell, edit dice)
    }
  }
}

// A mote after one step, and whether it has come down or was buried already.
data Flight { mote: Mote, is_over: Bool }

// Grains land one at a time, so that each finds room that the others have left.
fn fly_motes(edit field: Field, held: StoneId?, edit dice: Dice) {
  flights = field.dust.motes.map(mote => fly(field, held, mote, dice.around(0.02)))
  var searches = Searches()
  for index, flight in reverse flights {
    at = flight.mote.at
    start = cell_at(whole(at.x), whole(at.y).clamp(0, rows - 1))
    if flight.is_over and searches.room_for(field, start, held) is some(cell) {
      field.dust.land_mote(index, cell)
    } else {
      field.dust.move_mote(index, flight.mote)
    }
  }
}

// A mote goes sideways and then down, so it can't slip between the corners of a thin blade.
fn fly(field: Field, held: StoneId?, take mote: Mote, gust: F32) -> Flight {
  if not is_open(field, mote.at, held) { return Flight { mote, is_over: true } }

  mote.velocity = vec2(mote.velocity.x * 0.93 + gust, min(mote.velocity.y + 0.035, top_speed))
  aside = mote.at + vec2(mote.velocity.x, 0)
  if is_open(field, aside, held) { mote.at = aside } else { mote.velocity.x = 0 }

  lower = mote.at + vec2(0, mote.velocity.y)
  if not is_open(field, lower, held) { return Flight { mote, is_over: true } }

  mote.at = lower
  Flight { mote, is_over: false }
}

// Whether a mote can be at a place, which may be in the sky above the grid.
pub fn is_open(field: Field, at: Vec2, held: StoneId? = none) -> Bool {
  row = Row.of(whole(at.y)) else return at.y < 0
  admits_mote(field, cell_at(whole(at.x), row), held)
}

fn slide(edit field: Field, cell: Cell, edit dice: Dice) {
  if below(cell) is some(under) and field.has_room(under) {
    field.dust.shift(cell, under, dust.capacity)
    return
  }

  // A few grains cling to a steep wall for a while, and stain it.
  grains = field.dust.cells[cell]
  if not dice.chance(if grains > 2 { 0.4 } else { 0.004 }) { return }
  next = beside(cell, if dice.chance(0.5) { -1 } else { 1 })
  if field.is_solid(next) { return }
  excess = grains - field.dust.cells[next] + room_under(field, next) - repose
  if excess > 0 {
    field.dust.shift(cell, next, Grains(min((excess + 1) / 2, dust.capacity)))
  }
}

// How many grains would fit in the two cells under this one.
fn room_under(field: Field, cell: Cell) -> Int {
  var room = 0, lowest = cell
  for _ in 0..2 {
    lowest = below(lowest) else break
    if field.is_solid(lowest) { break }
    room += field.dust.room_in(lowest)
  }

  room
}
