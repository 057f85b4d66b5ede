// Dust drifts down through the air, until it comes to something and lands.
import shading { vec2 }
import ./dice { Dice }
import ./dust { Mote }
import ./field { Field }
import ./grid { cell_at, rows, whole }
import ./landing { Searches }
import ./room { admits_mote_at }
import ./stones { StoneId }

// A mote never falls more than a cell in a step, so it can't jump over anything.
const top_speed: F32 = 0.95

// A mote after one step, and whether it has come down or was buried already.
data Flight { mote: Mote, is_over: Bool }

// Grains land one at a time, so that each finds room that the others have left.
pub fn step(edit field: Field, held: StoneId?, edit dice: Dice) {
  claim identical(field, Field { ..old field, dust: field.dust })
  claim field.dust.pouch == old field.dust.pouch

  flights = field.dust.motes.map(mote => fly(field, held, mote, dice.around(0.02)))
  var searches = Searches()
  for index, flight in reverse flights {
    at = flight.mote.at
    start = cell_at(whole(at.x), whole(at.y).clamp(0, rows - 1))
    if flight.is_over and searches.room_for(field, start, held) is some(cell) {
      field.dust.land_mote(index, cell)
    } else {
      field.dust.move_mote(index, flight.mote)
    }
  }
}

// A mote goes sideways and then down, so it can't slip between the corners of a thin blade.
fn fly(field: Field, held: StoneId?, take mote: Mote, gust: F32) -> Flight {
  if not admits_mote_at(field, mote.at, held) { return Flight { mote, is_over: true } }

  mote.velocity = vec2(mote.velocity.x * 0.93 + gust, min(mote.velocity.y + 0.035, top_speed))
  aside = mote.at + vec2(mote.velocity.x, 0)
  if admits_mote_at(field, aside, held) { mote.at = aside } else { mote.velocity.x = 0 }

  lower = mote.at + vec2(0, mote.velocity.y)
  if not admits_mote_at(field, lower, held) { return Flight { mote, is_over: true } }

  mote.at = lower
  Flight { mote, is_over: false }
}
