// The field as it's sent to the GPU.
import ../dust
import ../field { Field, opaque_grains }
import ../grid { Cell, above, below, beside, cell_count }
import ../snow { Amount, Snowpack, full }

const clean_snow: u32 = 0xff_00_ff

// Each cell becomes a byte each of snow, dust and shade.
pub fn pack(field: Field) -> List<u32> {
  claim result.size == cell_count
  claim every cell in 0..cell_count { result[cell] == word_for(field, cell) }

  var packed = List.filled(cell_count, u32(0))
  for cell, amount in field.snow.cells {
    // This runs for every frame, and nearly every cell is clean air or clean snow.
    is_clean = field.dust.cells[cell] == 0 and field.stones.covering[cell] == 0
    if is_clean and amount == 0 { continue }
    packed[cell] = if is_clean and amount == full { clean_snow } else { word_for(field, cell) }
  }

  packed
}

fn word_for(field: Field, cell: Cell) -> u32 {
  claim result & 255 == (drawn_snow(field.snow, cell) * 255).ceil_div(full)

  // The GPU is told of shade in just the cells that stop the field's rays.
  claim (result >> 16 != 0) == field.casts_shade(cell)
  claim field.snow.has(cell) or result >> 16 is 0 | 255

  fill = (drawn_snow(field.snow, cell) * 255).ceil_div(full)
  is_opaque = field.stones.covers(cell) or field.dust.cells[cell] >= opaque_grains
  u32(fill)
    | (u32(field.dust.cells[cell] * (255 / dust.capacity)) << 8)
    | (u32(if is_opaque { 255 } else { fill }) << 16)
}

// A cell that's nearly empty can still hold up a blade's tip, but it would be too faint to see, and
// the tip would seem to float. So a cell that other snow stands on is drawn full.
fn drawn_snow(pack: Snowpack, cell: Cell) -> Amount {
  claim result == pack.cells[cell] or result == full and pack.has(cell) and is_stood_on(pack, cell)

  amount = pack.cells[cell]
  if 0 < amount < full and is_stood_on(pack, cell) { full } else { amount }
}

fn is_stood_on(pack: Snowpack, cell: Cell) -> Bool {
  over = above(cell) else return false
  stands_on(pack, over, cell)
    or stands_on(pack, beside(over, -1), cell)
    or stands_on(pack, beside(over, 1), cell)
}

// Snow stands on the fullest of the three cells under it, and on the middle one if there's a tie.
fn stands_on(pack: Snowpack, top: Cell, base: Cell) -> Bool {
  under = below(top) else return false
  pack.has(top) and base == fuller(pack, fuller(pack, under, beside(under, -1)), beside(under, 1))
}

fn fuller(pack: Snowpack, first: Cell, second: Cell) -> Cell {
  if pack.cells[second] > pack.cells[first] { second } else { first }
}

// So an unbroken line of full cells leads from any snow down to the bedrock.
pub proof fn all_snow_is_drawn_on_a_full_cell(pack: Snowpack, cell: Cell) {
  require pack.has(cell)

  claim if below(cell) is some(under) {
    drawn_snow(pack, under) == full
      or drawn_snow(pack, beside(under, -1)) == full
      or drawn_snow(pack, beside(under, 1)) == full
  }
}
