// Sunlight takes snow away. A hollow gathers bounced light and holds still, damp air, so its snow
// melts. A tip stands in the dry wind, where the same heat only turns a little snow to vapor.
import shading { saturate }
import ./dice { Dice }
import ./field { Field }
import ./grid { Cell, cell_at, column_of, columns, row_of, whole }
import ./light { Journey }
import ./ray { Ray }
import ./snow { Heat, Percent, Snowpack }
import ./sun { Sun }

const beam_count = 200

// The energy in a beam from an overhead sun.
const beam_energy: F32 = 2800

// One step's sunshine, in beams that are evenly spaced across the sky. A `haste` above 1 does the
// work of that many steps, more coarsely.
pub fn shine(edit field: Field, sun: Sun, edit dice: Dice, haste: F32 = 1) -> List<Journey> {
  energy = (sun.power() * beam_energy * haste).to_int_clamped(0, 100_000)
  var journeys = List<Journey>()
  if energy == 0 { return journeys }

  offset = dice.roll()
  for k in 0..beam_count {
    column = whole((F32(k) + offset) * F32(columns) / F32(beam_count))
    journeys.push(
      send_beam(edit field, Ray.new(column, -1, sun.heading(), dice.roll()), energy, edit dice)
    )
  }

  journeys
}

fn send_beam(edit field: Field, sunbeam: Ray, energy: Heat, edit dice: Dice) -> Journey {
  // However it bounces, a beam can't take more snow than its energy pays for.
  claim field.snow.latent_heat() <= old field.snow.latent_heat() + energy

  journey = light.trace(field, sunbeam, energy, edit dice)
  for k, hit in journey.hits {
    invariant field.snow.latent_heat()
      <= old field.snow.latent_heat() + journey.hits[..k].sum(light.absorbed)

    cell = hit.warms else continue
    field.snow.warm(cell, hit.split.into_snow, wind_at(field.snow, cell, edit dice))
  }

  journey
}

// How far the air is felt on each side of a cell. It sets the spacing of the blades.
const wind_reach: F32 = 16
const wind_samples = 12

// How exposed a cell is, going by how much snow there is to either side of it.
pub fn wind_at(pack: Snowpack, cell: Cell, edit dice: Dice) -> Percent {
  var sheltering: F32 = 0
  for k in 0..wind_samples {
    across = ((F32(k) + dice.roll()) / F32(wind_samples) * 2 - 1) * wind_reach
    column = column_of(cell) + whole(across + 0.5)
    if pack.has(cell_at(column, row_of(cell))) { sheltering += 1 / F32(wind_samples) }
  }

  (saturate((1 - sheltering) / 0.65) * 100).to_int_clamped(0, 100)
}
