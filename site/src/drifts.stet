// The shape in which snow is laid down.
import math { pi, tau }
import shading { noise, random, sin, vec2 }
import ./grid { Row, cell_at, columns, rows }
import ./snow { Snowpack }

const cups_across: F32 = 29

// How far down the surface is in each column: long swells, which are dimpled by cups up to
// `cup_depth` deep. The cups are where the blades begin.
pub fn surface(seed: u32, cup_depth: F32) -> List<F32> {
  (first, second) = (random(seed) * tau, random(seed +% 1) * tau)
  List.filled_by(columns, column => {
    // Everything repeats a whole number of times, so that the field's ends meet.
    turn = F32(column) / F32(columns) * tau
    swell = sin(turn * 2 + first) * 5 + sin(turn * 5 + second) * 2.5
    cups = turn / tau * cups_across + sin(turn * 7 + second) * 0.2 + sin(turn * 11 + first) * 0.12
    unevenness = 0.5 + noise(shading.direction(turn) * 5 + vec2(first, second))
    F32(rows - snow.depth) + 0.5 + swell + (sin(cups * pi).abs() - 0.64) * cup_depth * unevenness
  })
}

// Fills a row with snow, wherever it's below the surface.
pub fn fill_row(edit pack: Snowpack, row: Row, surface: [F32]) {
  for column in 0..columns {
    level = (F32(row) + 1 - surface[column]) * F32(snow.full)
    pack.lay(cell_at(column, row), level.to_int_clamped(0, snow.full))
  }
}
