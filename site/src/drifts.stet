// The shape in which snow is laid down.
import math { pi, tau }
import shading { noise, random, sin, vec2 }
import ./grid { Row, cell_at, columns, rows }
import ./snow { Amount, Snowpack }

const cups_across: F32 = 29

// How far down the surface is in each column: long swells, which are dimpled by cups up to
// `cup_depth` deep. The cups are where the blades begin.
pub fn surface(seed: u32, cup_depth: F32) -> List<F32> {
  (first, second) = (random(seed) * tau, random(seed +% 1) * tau)
  List.filled_by(columns, column => {
    // Everything repeats a whole number of times, so that the field's ends meet.
    turn = F32(column) / F32(columns) * tau
    swell = sin(turn * 2 + first) * 5 + sin(turn * 5 + second) * 2.5
    cups = turn / tau * cups_across + sin(turn * 7 + second) * 0.2 + sin(turn * 11 + first) * 0.12
    unevenness = 0.5 + noise(shading.direction(turn) * 5 + vec2(first, second))
    F32(rows - snow.depth) + 0.5 + swell + (sin(cups * pi).abs() - 0.64) * cup_depth * unevenness
  })
}

// How much snow a cell in this row holds, if the surface is at `top`.
pub fn level(row: Row, top: F32) -> Amount {
  ((F32(row) + 1 - top) * F32(snow.full)).to_int_clamped(0, snow.full)
}

// Lays all of the snow that's below a surface at once.
pub fn fill(edit pack: Snowpack, surface: [F32]) {
  for row in reverse 0..rows {
    for column in 0..columns { pack.lay(cell_at(column, row), level(row, surface[column])) }
  }
}
