// Where a grain of dust may fall, slide or be pushed. That's never into snow, a full cell or a
// stone that's been let go. The answers differ in how they treat the stone that's `held` in the
// hand:
//
// - It blocks a lying grain as any stone does, so dust never slides or is pushed into it.
// - It doesn't block a mote, which is a grain in the air, so carrying it catches and lifts no dust.
// - Grains that it covers needn't leave until it's let go, so carrying it leaves a heap as it was.
import shading { Vec2 }
import ./field { Field }
import ./grid { Cell, Row, cell_at, whole }
import ./stones { StoneId }

pub fn admits_lying_grain(field: Field, cell: Cell) -> Bool {
  not field.is_solid(cell) and field.dust.room_in(cell) > 0
}

pub fn admits_mote(field: Field, cell: Cell, held: StoneId?) -> Bool {
  not field.snow.has(cell)
    and not field.stones.covers_without(cell, held)
    and field.dust.room_in(cell) > 0
}

// The same for a place, which may be in the open sky above the grid, or in the bedrock below it.
pub fn admits_mote_at(field: Field, at: Vec2, held: StoneId?) -> Bool {
  row = Row.of(whole(at.y)) else return at.y < 0
  admits_mote(field, cell_at(whole(at.x), row), held)
}

// A cell that grains have to leave: it's in a stone that's been let go, and has no snow for them to
// be frozen into.
pub fn is_hiding_place(field: Field, cell: Cell, held: StoneId?) -> Bool {
  field.stones.covers_without(cell, held) and not field.snow.has(cell)
}

pub proof fn only_the_held_stone_makes_a_difference(field: Field, cell: Cell, held: StoneId?) {
  claim admits_lying_grain(field, cell) == admits_mote(field, cell, none)
  claim if admits_lying_grain(field, cell) { admits_mote(field, cell, held) }

  // So no grain is sent to a cell that it would have to leave.
  claim if admits_mote(field, cell, held) { not is_hiding_place(field, cell, held) }
}
