// Sunlight takes snow away. A hollow gathers bounced light and holds still, damp air, so its snow
// melts. A tip stands in the dry wind, where the same heat only turns a little snow to vapor.
import shading { saturate }
import ./dice { Dice }
import ./field { Field }
import ./grid { Cell, cell_at, cell_count, column_of, columns, row_of, whole }
import ./light { Hit, Journey }
import ./ray { Ray }
import ./snow { Heat, Percent, Snowpack, is_neck }
import ./sun { Sun }

part proofs/carving

const beam_count = 200

// The energy in a beam from an overhead sun.
const beam_energy: F32 = 2800

// The most that the sun gives the whole field in one step, when there's no haste.
pub const full_sunshine = 560_000

// One step's sunshine, in beams that are evenly spaced across the sky. A `haste` above 1 does the
// work of that many steps, more coarsely.
pub fn shine(edit field: Field, sun: Sun, edit dice: Dice, haste: F32 = 1) -> List<Journey> {
  spec each_beam = energy_per_beam(sun, haste)

  // Snow is lost only to the hits that are returned, and nothing else is touched.
  claim is_carved_by(old field.snow, field.snow, hits_of(result))
  claim takes_up(old field.snow, field.snow, hits_of(result))
  claim identical(field, Field { ..old field, snow: field.snow })
  claim if haste == 0 or sun.height <= 0 { identical(field, old field) }

  // Those hits are made by beams that come from the sun, and share what it gave.
  claim result.size == if each_beam == 0 { 0 } else { beam_count }
  claim every journey in result { is_sunbeam(journey, sun, each_beam) }
  claim every journey in result { is_path_between(old field, field, journey.hits) }
  claim field.snow.latent_heat() <= old field.snow.latent_heat() + beam_count * each_beam

  // Nothing that's still standing lies between the sun and a place that it struck.
  claim every journey in result {
    if journey.hits.first() is some(direct) { is_unshaded(field, direct) }
  }

  energy = energy_per_beam(sun, haste)
  var journeys = List<Journey>()
  if energy == 0 { return journeys }

  stagger = dice.roll()
  for k in 0..beam_count {
    invariant journeys.size == k
    invariant is_carved_by(old field.snow, field.snow, hits_of(journeys))
    invariant takes_up(old field.snow, field.snow, hits_of(journeys))
    invariant identical(field, Field { ..old field, snow: field.snow })
    invariant every journey in journeys { is_sunbeam(journey, sun, energy) }
    invariant every journey in journeys { is_path_between(old field, field, journey.hits) }
    invariant field.snow.latent_heat() <= old field.snow.latent_heat() + k * energy

    spec before = field
    column = whole((F32(k) + stagger) * F32(columns) / F32(beam_count))
    sunbeam = Ray.new(column, -1, sun.heading(), dice.roll())
    journey = send_beam(edit field, sunbeam, energy, edit dice)
    proof carvings_add_up(old field.snow, before.snow, field.snow, hits_of(journeys), journey.hits)
    proof paths_last(old field, before, field, journeys, journey)
    journeys.push(journey)
  }

  prove every journey in journeys {
    every hit in journey.hits { is_unshaded(field, hit) }
  } by {
    path_is_unshaded(old field, field, journey.hits)
  }

  journeys
}

pub fn energy_per_beam(sun: Sun, haste: F32) -> Heat {
  claim if haste == 0 or sun.height <= 0 { result == 0 }
  claim every steps in 0..=100 {
    if 0 <= haste <= F32(steps) { result * beam_count <= steps * full_sunshine }
  }

  // The beams share what the sun gives, and only rounding is lost, unless the haste is extreme.
  spec given = F64(sun.power()) * F64(haste) * F64(full_sunshine)
  claim if 0 <= haste <= 100 { F64(result * beam_count) <= given * 1.00001 }
  claim if 0 <= haste <= 32 { F64((result + 2) * beam_count) >= given }

  (sun.power() * beam_energy * haste).to_int_clamped(0, 100_000)
}

fn send_beam(edit field: Field, sunbeam: Ray, energy: Heat, edit dice: Dice) -> Journey {
  // However it bounces, a beam can't take more snow than its energy pays for.
  claim field.snow.latent_heat() <= old field.snow.latent_heat() + energy

  claim is_carved_by(old field.snow, field.snow, result.hits)
  claim takes_up(old field.snow, field.snow, result.hits)
  claim light.is_path_through(old field, result.hits)

  journey = light.trace(field, sunbeam, energy, edit dice)
  take_heat(edit field.snow, journey.hits, edit dice)
  journey
}

fn take_heat(edit pack: Snowpack, hits: [Hit], edit dice: Dice) {
  claim is_carved_by(old pack, pack, hits) and takes_up(old pack, pack, hits)

  for k, hit in hits {
    // The prover can guess this, but it explains the lemma below.
    invariant is_carved_by(old pack, pack, hits[..k]) and takes_up(old pack, pack, hits[..k])

    spec before = pack
    take_hit(edit pack, hit, edit dice)
    proof carvings_add_up(old pack, before, pack, hits[..k], [hit])
  }
}

fn take_hit(edit pack: Snowpack, hit: Hit, edit dice: Dice) {
  claim is_carved_by(old pack, pack, [hit]) and takes_up(old pack, pack, [hit])

  cell = hit.warms else return
  spec tip = pack.tip_over(cell)
  pack.warm(cell, hit.split.into_snow, wind_at(pack, cell, edit dice))
  proof neck_lasts(old pack, old pack, old pack, pack, tip, cell)
}

pub spec fn hits_of(journeys: [Journey]) -> [Hit] { journeys.flat_map(journey => journey.hits) }

spec fn is_sunbeam(journey: Journey, sun: Sun, energy: Heat) -> Bool {
  journey.hits.sum(light.absorbed) + journey.escaped == energy
    and if journey.hits.first() is some(direct) {
      direct.ray.falls_from_sky(sun.heading()) and direct.energy == energy
    }
}

// Beams go one after another, so each one's path is through the field as those before it left it.
spec fn is_path_between(first: Field, last: Field, hits: [Hit]) -> Bool {
  any seen: Field {
    is_worn_from(first, seen) and is_worn_from(seen, last) and light.is_path_through(seen, hits)
  }
}

spec fn is_worn_from(before: Field, after: Field) -> Bool {
  identical(after.dust, before.dust)
    and identical(after.stones, before.stones)
    and every cell in 0..cell_count { after.snow.cells[cell] <= before.snow.cells[cell] }
}

spec fn is_unshaded(field: Field, hit: Hit) -> Bool {
  every earlier in 1..hit.steps { not hit.ray.is_stopped(field, earlier) }
}

// No cell gains snow, and none loses more units than the heat of the hits that reach it. So a cell
// that no hit reaches loses none.
pub spec fn is_carved_by(before: Snowpack, after: Snowpack, hits: [Hit]) -> Bool {
  every cell in 0..cell_count {
    0 <= before.cells[cell] - after.cells[cell] <= heat_reaching(before, after, hits, cell)
  }
}

// A hit reaches the cell that it warms, and any that's joined to that one by a neck.
pub spec fn heat_reaching(before: Snowpack, after: Snowpack, hits: [Hit], cell: Cell) -> Int {
  hits.sum(hit => if hit.warms is some(base) and is_neck(before, after, cell, base) {
    hit.split.into_snow
  } else {
    0
  })
}

// The water and vapor that are made take no more heat than the hits gave the snow. They take all
// of it, but for rounding, unless a cell runs out.
pub spec fn takes_up(before: Snowpack, after: Snowpack, hits: [Hit]) -> Bool {
  given = hits.sum(hit => if hit.warms is none { 0 } else { hit.split.into_snow })
  taken = after.latent_heat() - before.latent_heat()
  0 <= taken <= given
    and (taken >= given - snow.vapor_cost * hits.size or runs_out(before, after, hits))
}

spec fn runs_out(before: Snowpack, after: Snowpack, hits: [Hit]) -> Bool {
  any hit in hits {
    hit.warms is some(base) and any cell in 0..cell_count {
      is_neck(before, after, cell, base) and after.cells[cell] == 0
    }
  }
}

// How far the air is felt on each side of a cell. It sets the spacing of the blades.
const wind_reach: F32 = 16
const wind_samples = 12

// How exposed a cell is, going by how much snow there is to either side of it.
pub fn wind_at(pack: Snowpack, cell: Cell, edit dice: Dice) -> Percent {
  var sheltering: F32 = 0
  for k in 0..wind_samples {
    across = ((F32(k) + dice.roll()) / F32(wind_samples) * 2 - 1) * wind_reach
    column = column_of(cell) + whole(across + 0.5)
    if pack.has(cell_at(column, row_of(cell))) { sheltering += 1 / F32(wind_samples) }
  }

  (saturate((1 - sheltering) / 0.65) * 100).to_int_clamped(0, 100)
}
