// A storm brings the water and vapor back as fresh snow, which drifts in from the bottom up and
// buries the old sculpture. Loose dust rides up on the drifts, as the stones do.
import json { Json }
import shading { mix, saturate, smoothstep }
import ./drifts
import ./dust
import ./field { Field }
import ./grid { Cell, Column, above, cell_at, columns, rows, whole }
import ./snow

pub const duration = 840

pub type Storm { surface: List<F32>, age: Int }
pub Storm is Json

pub fn Storm.new(seed: u32) -> Storm { Storm { surface: drifts.surface(seed, 6), age: 0 } }

pub fn Storm.is_over(self) -> Bool { @age >= duration }

// Whether a storm that was saved can run to its end.
pub fn Storm.is_sound(self) -> Bool {
  0 <= @age < duration and @surface.size == columns and @surface.all(top => 0 <= top <= F32(rows))
}

// How thick the cloud is, from 0 to 1.
pub fn Storm.overcast(self) -> F32 {
  claim 0 <= result <= 1

  progress = F32(@age) / F32(duration)
  saturate(smoothstep(0, 0.15, progress) * smoothstep(1, 0.85, progress))
}

pub fn Storm.step(edit self, edit field: Field) {
  claim snow.is_topped_up(old field.snow, field.snow)
  claim identical(field.stones, old field.stones) and field.dust.pouch == old field.dust.pouch

  @age += 1
  for column in 0..columns {
    (before, now) = (@drift_top(column, @age - 1), @drift_top(column, @age))
    for y in reverse whole(now)..=whole(before) {
      row = grid.Row.of(y) else continue
      cell = cell_at(column, row)
      was_bare = not field.snow.has(cell)
      field.snow.lay(cell, drifts.level(row, now))

      // There may have been no snow left to lay.
      if was_bare and field.snow.has(cell) { lift_dust(edit field, cell) }
    }
  }
}

fn Storm.drift_top(self, column: Column, age: Int) -> F32 {
  mix(F32(rows), @surface[column], smoothstep(0.08, 0.92, F32(age) / F32(duration)))
}

// Raises the heap that stands in a cell of new snow by one row, starting with its top.
fn lift_dust(edit field: Field, base: Cell) {
  if field.dust.cells[base] == 0 { return }
  var top = above(base) else return
  while field.dust.cells[top] > 0 and not field.snow.has(top) { top = above(top) else return }
  while top != base {
    field.dust.shift(top + columns, top, dust.capacity)
    top += columns
  }
}
