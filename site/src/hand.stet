// What the viewer does to the field with the pointer.
import shading { Vec2, clamp, direction, vec2 }
import ./dice { Dice }
import ./dust { Mote }
import ./field { Field }
import ./framing
import ./grid { Row, cell_at, whole }
import ./melting
import ./room
import ./slab { Pose }
import ./snow { Snowpack }
import ./stones { StoneId }
import ./sun { SunPath }

pub type Tool = dust | stone | brush | melt

// `at` is a place against the sky, which stays put. The field has been panned `pan` columns to the
// left under it.
pub data Pointer { at: Vec2, is_pressed: Bool, pan: F32 = 0 }

// What a press has taken hold of, which lasts until it's let go. `to_center` goes from the pointer
// to the stone's center.
pub type Grip =
  | open
  | pouring
  | brushing
  | melting
  | stone(id: StoneId, to_center: Vec2)
  | noon
  | nothing

pub const brush_radius: F32 = 9
pub const noon_radius: F32 = 14
const grains_per_step = 7

// `at` and `pan` are the pointer's, when it was last seen.
pub type Hand { pub readonly grip: Grip = :open, pub readonly at: Vec2? = none, pan: F32 = 0 }

pub fn Hand.new() -> Hand { Hand {} }

pub fn Hand.held_stone(self) -> StoneId? {
  if @grip is :stone(id, _) { id } else { none }
}

pub fn Hand.follow(edit self, pointer: Pointer?, tool: Tool, field: Field, path: SunPath) {
  (@at, @pan) = (pointer?.at, pointer?.pan else 0)
  if pointer is some(seen) and seen.is_pressed {
    if @grip is :open { @grip = take_hold(seen, tool, field, path) }
  } else {
    @grip = :open
  }
}

// Any tool can drag the sun's noon, and any but the brush can move a stone.
pub fn take_hold(pointer: Pointer, tool: Tool, field: Field, path: SunPath) -> Grip {
  if (pointer.at - framing.origin - path.noon()).length() < noon_radius { return :noon }
  if tool is :brush { return :brushing }
  at = pointer.at + vec2(pointer.pan, 0)
  if field.stones.near(at, 1) is some(id) and field.stones.all[id].pose is some(pose) {
    return :stone(id, -pose.to_local(at).rotate(direction(pose.angle)))
  }

  if tool is :dust { return :pouring }
  if tool is :melt { return :melting }
  if field.stones.next_in_pile() is some(id) { :stone(id, Vec2.zero()) } else { :nothing }
}

// Dust leaves the pouch only while it's poured, and goes back only under the brush. A stone leaves
// the pile only if it's held.
pub spec fn Hand.accounts_for(self, before: Field, after: Field) -> Bool {
  (after.dust.pouch >= before.dust.pouch or @grip is :pouring)
    and (after.dust.pouch <= before.dust.pouch or @grip is :brushing)
    and every id in 0..stones.count {
      before.stones.all[id].pose is not none
        or after.stones.all[id].pose is none
        or @held_stone() == id
    }
}

// The hand leaves the snow alone, unless it's melting what's under the pointer.
pub spec fn Hand.accounts_for_snow(self, before: Snowpack, after: Snowpack) -> Bool {
  if @grip is :melting and @at is some(at) {
    melting.is_melted_at(before, after, at + vec2(@pan, 0))
  } else {
    identical(after, before)
  }
}

// One step of whatever the hand is doing.
pub fn Hand.act(self, edit field: Field, edit path: SunPath, edit dice: Dice) {
  claim @accounts_for_snow(old field.snow, field.snow) and @accounts_for(old field, field)

  // Melting takes nothing but snow.
  claim if @grip is :melting { identical(field, Field { ..old field, snow: field.snow }) }

  // Only the brush takes a stone off the field.
  claim @grip is :brushing or every id in 0..stones.count {
    field.stones.all[id].pose is not none or (old field.stones.all)[id].pose is none
  }

  in_sky = @at else return
  at = in_sky + vec2(@pan, 0)
  match @grip {
    :pouring => pour(edit field, at, edit dice)
    :brushing => brush(edit field, at)
    :melting => melting.melt(edit field.snow, at)
    :stone(id, to_center) => carry(edit field, id, at + to_center)
    :noon => path = SunPath.through(in_sky - framing.origin)
    :open | :nothing => {}
  }
}

fn pour(edit field: Field, at: Vec2, edit dice: Dice) {
  for _ in 0..grains_per_step {
    // A grain that started inside a wall would come out at the top of it.
    nearby = at + vec2(dice.around(2.5), dice.around(2))
    field.dust.throw(Mote {
      at: if room.admits_mote_at(field, nearby, none) { nearby } else { at },
      velocity: vec2(dice.around(0.3) + dice.around(0.3), dice.roll() * 0.5),
    })
  }
}

// The brush takes back any stone that it touches, and any dust that isn't frozen in.
fn brush(edit field: Field, at: Vec2) {
  if field.stones.near(at, brush_radius / 2) is some(id) { field.stones.put(id, none) }
  for y in whole(at.y - brush_radius)..=whole(at.y + brush_radius) {
    row = Row.of(y) else continue
    for column in whole(at.x - brush_radius)..=whole(at.x + brush_radius) {
      cell = cell_at(column, row)
      is_near = (vec2(F32(column), F32(row)) + 0.5 - at).length() < brush_radius
      if is_near and not field.snow.has(cell) { field.dust.gather(cell) }
    }
  }
}

// A stone that's carried swings level, and stays within the grid, where it casts its shade.
fn carry(edit field: Field, id: StoneId, to: Vec2) {
  angle = (field.stones.all[id].pose?.angle else 0) * 0.85
  margin = field.stones.all[id].shape.reach(angle).y + 1
  center = vec2(to.x, clamp(to.y, margin, F32(grid.rows) - margin))
  field.stones.put(id, Pose { center, angle }.moved(Vec2.zero()))
}
