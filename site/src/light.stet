// Follows a sunbeam as it bounces about the field, and shares out its energy.
import shading { Vec2, sqrt, vec2 }
import ./cover { Split }
import ./dice { Dice }
import ./field { Field }
import ./grid { Cell, Column, Row, cell_at }
import ./ray { Level, Ray, Steps }
import ./snow { Heat }

const most_hits = 5

// One stretch of a beam's path, which ends where it strikes something. `warms` is the snow that
// takes its heat, which may be under a heap of dust.
pub data Hit { ray: Ray, steps: Steps, energy: Heat, split: Split, warms: Cell? }

// `escaped` is the energy that's still in the beam after its last hit.
pub data Journey { hits: List<Hit>, escaped: Heat }

pub fn trace(field: Field, sunbeam: Ray, energy: Heat, edit dice: Dice) -> Journey {
  // Only the first hit is direct sunlight, and nothing stands between that and the sun.
  claim result.hits.is_empty() == (sunbeam.cast(field) is none)
  claim if result.hits.first() is some(direct) {
    direct.ray == sunbeam
      and direct.energy == energy
      and sunbeam.is_stopped(field, direct.steps)
      and every earlier in 1..direct.steps { not sunbeam.is_stopped(field, earlier) }
  }

  // A hit warms only what it strikes, and a reflection carries just what that hit gave back.
  claim result.hits.size <= most_hits and is_path_through(field, result.hits)

  // All of the energy is accounted for.
  claim every hit in result.hits { hit.split.reflected + absorbed(hit) == hit.energy }
  claim result.hits.sum(absorbed) + result.escaped == energy

  // No hit's heat gets through a blanket of dust.
  claim every hit in result.hits {
    if hit.warms is some(cell) and field.cover_on(cell) == cover.blanket {
      hit.split.into_snow == 0
    }
  }

  var hits = List<Hit>(), ray = sunbeam, carried = energy
  while hits.size < most_hits and ray.cast(field) is some(steps) {
    // The first three aren't needed, but they save the prover a minute's search.
    invariant every k in 1..hits.size { hits[k].energy == hits[k - 1].split.reflected }
    invariant if hits.is_empty() {
      ray == sunbeam and carried == energy
    } else {
      hits[0].ray == sunbeam and hits[0].energy == energy
    }

    invariant every hit in hits { hit.ray.cast(field) == hit.steps }
    invariant every hit in hits { fits_what_it_strikes(field, hit) }
    invariant if hits.last() is some(latest) {
      starts_at(ray, latest) and carried == latest.split.reflected
    }

    hit = strike(field, ray, steps, carried)
    hits.push(hit)
    carried = hit.split.reflected
    ray = bounce(field, ray, steps, edit dice)
  }

  Journey { hits, escaped: carried }
}

// Each stretch ends at the first thing in its way, and is shared out by what lies there. The next
// one starts from that place, with what was reflected.
pub spec fn is_path_through(field: Field, hits: [Hit]) -> Bool {
  (every hit in hits {
    hit.ray.cast(field) == hit.steps and fits_what_it_strikes(field, hit)
  })
    and every k in 1..hits.size {
      starts_at(hits[k].ray, hits[k - 1]) and hits[k].energy == hits[k - 1].split.reflected
    }
}

// A reflection starts in the last cell that the beam crossed, which is next to the one it struck.
spec fn starts_at(ray: Ray, hit: Hit) -> Bool {
  hit.steps >= 1
    and ray.column == hit.ray.column_after(hit.steps - 1).floor_mod(grid.columns)
    and ray.row == hit.ray.row_after(hit.steps - 1)
}

// Snow is warmed just when it's struck, or the heap that lies on it is, unless it's inside a stone.
// Its share is the one for the grains that are in it and on it.
spec fn fits_what_it_strikes(field: Field, hit: Hit) -> Bool {
  warms_nothing = hit.warms is none and hit.split == cover.split(hit.energy, cover.blanket)
  row = Row.of(hit.ray.row_after(hit.steps)) else return warms_nothing
  bed = field.under_dust(cell_at(hit.ray.column_after(hit.steps), row))
  if field.snow.cells[bed] == 0 or field.stones.covering[bed] != 0 { return warms_nothing }
  hit.warms == bed and hit.split == cover.split(hit.energy, field.cover_on(bed))
}

pub fn absorbed(hit: Hit) -> Int { hit.split.into_snow + hit.split.shed }

// Stone and bedrock treat light as a blanket of dust does.
fn strike(field: Field, ray: Ray, steps: Steps, energy: Heat) -> Hit {
  claim result.split.reflected + absorbed(result) == energy
  claim fits_what_it_strikes(field, result)

  warms = snow_struck(field, ray, steps)
  thickness = if warms is some(cell) { field.cover_on(cell) } else { cover.blanket }
  Hit { ray, steps, energy, split: cover.split(energy, thickness), warms }
}

fn snow_struck(field: Field, ray: Ray, steps: Steps) -> Cell? {
  cell = field.under_dust(cell_at(ray.column_after(steps), try Row.of(ray.row_after(steps))))
  if field.snow.has(cell) and not field.stones.covers(cell) { cell } else { none }
}

// Snow is matte, so the light leaves in any direction, though most often straight out from the
// surface.
fn bounce(field: Field, ray: Ray, steps: Steps, edit dice: Dice) -> Ray {
  back = max(steps - 1, 0)
  (column, row) = (ray.column_after(back), ray.row_after(back))
  outward = facing(field, ray.column_after(steps), ray.row_after(steps))
    else vec2(F32(column - ray.column_after(steps)), F32(row - ray.row_after(steps)))
  sideways = dice.around(1)
  Ray.new(
    column,
    Level(row),
    outward.rotate(vec2(sqrt(1 - sideways * sideways), sideways)),
    dice.roll(),
  )
}

// The way that the surface faces, which is away from the matter around a cell. A lone speck faces
// no way.
fn facing(field: Field, column: Column, row: Column) -> Vec2? {
  var x: F32 = 0, y: F32 = 0
  for down in -1..=1 {
    for across in -1..=1 {
      weight = fullness(field, column + across, row + down)
      x -= F32(across) * weight
      y -= F32(down) * weight
    }
  }

  vec2(x, y).normalize()
}

fn fullness(field: Field, column: Column, y: Column) -> F32 {
  row = Row.of(y) else return if y < 0 { 0 } else { 1 }
  cell = cell_at(column, row)
  if field.snow.has(cell) {
    F32(field.snow.cells[cell]) / F32(snow.full)
  } else if field.casts_shade(cell) {
    1
  } else {
    0
  }
}
