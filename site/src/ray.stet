// A straight line of light through the grid, worked out in whole numbers. It moves one cell at a
// time, either sideways or vertically and never across a corner, so it can't leak through a wall.
import shading { Vec2 }
import ./field { Field }
import ./grid { Column, cell_at, columns, rows }

const parts = 1024

// A ray that has gone this far without meeting anything is lost in the haze.
const reach = 1000

pub type Steps = Int where 0 <= it <= reach
type Parts = Int where 0 <= it <= parts
type Phase = Int where 0 <= it < parts

// The sky above the grid is row -1, and the bedrock is row `rows`.
pub type Level = Int where -1 <= it <= rows
type Start = Int where 0 <= it < columns

// `slant` is how many of every 1,024 steps go sideways, and `phase` says where in its first cell
// the ray begins.
pub data Ray {
  column: Start,
  row: Level,
  is_rightward: Bool,
  is_downward: Bool,
  slant: Parts,
  phase: Phase,
}

pub fn Ray.new(column: Column, row: Level, heading: Vec2, phase: F32) -> Ray {
  claim result.column == column.floor_mod(columns) and result.row == row
  claim result.is_rightward == (heading.x > 0) and result.is_downward == (heading.y > 0)

  // The slant is right to within one part, for any heading that's about 1 long.
  spec across = F64(heading.x.abs())
  spec down = F64(heading.y.abs())
  claim if across <= 2 and down <= 2 and across + down >= 0.5 {
    (F64(result.slant) - across / (across + down) * 1024).abs() <= 1
  }

  slant = heading.x.abs() / max(heading.x.abs() + heading.y.abs(), 0.001)
  Ray {
    column: column.floor_mod(columns),
    row,
    is_rightward: heading.x > 0,
    is_downward: heading.y > 0,
    slant: (slant * F32(parts)).round().to_int_clamped(0, parts),
    phase: (phase * F32(parts)).to_int_clamped(0, parts - 1),
  }
}

// Whether a ray comes in from above the grid, going the way of this heading.
pub spec fn Ray.falls_from_sky(self, heading: Vec2) -> Bool {
  aimed = Ray.new(@column, -1, heading, 0)
  self == Ray { ..aimed, phase: @phase }
}

fn Ray.sideways(self, steps: Steps) -> Steps { (@phase + steps * @slant) / parts }

pub fn Ray.column_after(self, steps: Steps) -> Column {
  if @is_rightward { @column + @sideways(steps) } else { @column - @sideways(steps) }
}

pub fn Ray.row_after(self, steps: Steps) -> Column {
  vertical = steps - @sideways(steps)
  if @is_downward { @row + vertical } else { @row - vertical }
}

// Whether the ray is stopped by what it comes to at this step.
pub fn Ray.is_stopped(self, field: Field, steps: Steps) -> Bool {
  spec level = @row_after(steps)
  claim if level < 0 { not result }
  claim if level >= rows { result }
  claim if 0 <= level < rows {
    result == field.casts_shade(cell_at(@column_after(steps), level))
  }

  row = @row_after(steps)
  row >= rows or row >= 0 and field.casts_shade(cell_at(@column_after(steps), row))
}

// How many steps the ray takes to strike something, or none if it never does.
pub fn Ray.cast(self, field: Field) -> Steps? {
  claim if result is some(steps) { steps >= 1 and @is_stopped(field, steps) }
  claim every earlier in 1..(result else reach + 1) { not @is_stopped(field, earlier) }

  for steps in 1..=reach {
    if @is_stopped(field, steps) { return steps }
    if not @is_downward and @row_after(steps) < 0 { return none }
  }

  none
}

// A ray skips no cell, and never strays a whole cell from the straight line that it stands for.
pub proof fn is_straight_and_unbroken(ray: Ray, steps: Steps) {
  require steps < reach

  spec across = (ray.column_after(steps + 1) - ray.column_after(steps)).abs()
  spec down = (ray.row_after(steps + 1) - ray.row_after(steps)).abs()
  claim across + down == 1

  spec width = (ray.column_after(steps) - ray.column).abs()
  spec height = (ray.row_after(steps) - ray.row).abs()
  claim (width * (parts - ray.slant) - height * ray.slant).abs() < parts
}

// The lemma above would hold of a ray's mirror image too.
pub proof fn goes_the_way_that_it_points(ray: Ray, steps: Steps) {
  require steps < reach

  claim ray.column_after(0) == ray.column and ray.row_after(0) == ray.row

  spec across = ray.column_after(steps + 1) - ray.column_after(steps)
  spec down = ray.row_after(steps + 1) - ray.row_after(steps)
  claim if ray.is_rightward { across >= 0 } else { across <= 0 }
  claim if ray.is_downward { down >= 0 } else { down <= 0 }
}

// Seen from the snow's side: when the sun is overhead, nothing under a stone or other snow is
// struck.
pub proof fn a_roof_keeps_off_an_overhead_sun(field: Field, ray: Ray, roof: grid.Row) {
  require ray.row == -1 and ray.is_downward and ray.slant == 0

  spec cell = cell_at(ray.column, roof)

  require field.snow.cells[cell] > 0 or field.stones.covering[cell] != 0

  claim ray.cast(field) is some(steps) and ray.row_after(steps) <= roof

  prove ray.is_stopped(field, roof + 1)
}
