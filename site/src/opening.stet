// The field that the viewer first sees. The sun has already been at it for a few days, so that
// there's an example of everything.
import math { tau }
import shading { sin, vec2 }
import ./carving
import ./dice { Dice }
import ./drifts
import ./dust
import ./field { Field }
import ./grid { Column, cell_at, columns, rows, whole }
import ./slab { Pose }
import ./sliding
import ./snow
import ./sun
import ./toppling

// The columns where the first stones lie, and where there's a heap of dust and a film of it.
pub const stone_columns: [Column; 2] = [246, 478]
pub const heap_column = 396
pub const film_column = 150

pub fn old_snow(seed: u32, edit dice: Dice) -> Field {
  var field = Field {}, surface = drifts.surface(seed, 9)
  for column in stone_columns { level_off(edit surface, column) }
  level_off(edit surface, heap_column)
  drifts.fill(edit field.snow, surface)

  for id in 0..stone_columns.size {
    column = stone_columns[id]
    height = field.stones.all[id].shape.half_size.y
    field.stones.put(id, Pose {
      center: vec2(F32(column), surface[column] - height - 1),
      speed: 0.1,
    })
  }

  for across in -20..=20 {
    spread_dust(edit field, heap_column + across, surface, (13 - across.abs()) * 9)
    spread_dust(edit field, film_column + across, surface, 2)
  }

  for depth in [62, 96] { bury_dust(edit field, depth) }
  weather(edit field, edit dice)
  field
}

// Flattens the cups around a column, as shelter from the sun would have.
fn level_off(edit surface: List<F32>, middle: Column) {
  level = surface[middle - 20..middle + 20].min() else return
  for across in -22..=22 {
    nearness = shading.smoothstep(22, 11, F32(across.abs()))
    surface[middle + across] = shading.mix(surface[middle + across], level + 1, nearness)
  }
}

fn spread_dust(edit field: Field, column: Column, surface: [F32], grains: Int) {
  for layer in 0..grains.ceil_div(dust.capacity) {
    cell = cell_at(column, whole(surface[column]) - 1 - layer)
    field.dust.place(cell, min(grains - layer * dust.capacity, dust.capacity))
  }
}

// A band that an old summer left, which will darken the pits when they get down to it.
fn bury_dust(edit field: Field, depth: Int) {
  for column in 0..columns {
    turn = F32(column) / F32(columns) * tau + F32(depth)
    row = rows - snow.depth + depth + whole(sin(turn * 2) * 4 + sin(turn * 7) * 1.5)
    field.dust.place(cell_at(column, row), whole(2 + sin(turn * 3) * 1.9))
  }
}

// This does in a few coarse steps what would take over a minute to watch.
fn weather(edit field: Field, edit dice: Dice) {
  for k in 0..200 {
    hour = F32(k % 20) / 20 * sun.daylight
    _ = carving.shine(edit field, sun.usual_path.sun_at(hour), edit dice, haste: 17)
    sliding.step(edit field, edit dice)
    toppling.step(edit field, none, edit dice)
  }
}
