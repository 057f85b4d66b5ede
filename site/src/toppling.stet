// Stones fall, tip and slide. A stone only makes a move that lowers it and leaves it clear of
// everything, so it always comes to rest, and never bounces or shakes.
import shading { Vec2, direction, fract, mix, vec2 }
import ./dice { Dice }
import ./field { Field }
import ./grid { Cell, Column, Row, cell_at, whole }
import ./slab { Pose }
import ./snow
import ./stones { StoneId, StoneSet }

const gravity: F32 = 0.05
pub const top_speed: F32 = 1.5
const rising_speed: F32 = 0.7

// A stone has to sink this far for each cell that it slides, and for each radian that it tips.
const friction: F32 = 0.4
const stiffness: F32 = 1.5

// A cell bears a stone if it's this full of snow.
const firm: F32 = 0.6

// The longer slides get it over small bumps.
const slides: [F32; 5] = [0, -0.3, 0.3, -0.9, 0.9]
const turns: [F32; 3] = [0, -0.02, 0.02]

// The stone that the viewer is holding stays where it is. Returns how many went back to the pile.
pub fn step(edit field: Field, held: StoneId?, edit dice: Dice) -> ignorable Size {
  claim (result > 0) == stones.is_one_gone(old field.stones, field.stones)
  claim identical(field, Field { ..old field, stones: field.stones })
  claim every id in 0..stones.count {
    if held == id or (old field.stones.all)[id].pose is none {
      identical(field.stones.all[id], (old field.stones.all)[id])
    }
  }

  var returned: Size = 0
  for id in 0..stones.count {
    pose = field.stones.all[id].pose else continue

    // The snow changes slowly, so a stone that's at rest only needs a look now and then.
    if held == id or (pose.speed == 0 and not dice.chance(0.1)) { continue }
    next = next_pose(field, id, pose) else Pose { ..pose, speed: 0 }

    // Above the grid a stone would cast no shade, so one that's stacked that high goes back in the
    // pile.
    if next.center.y < field.stones.all[id].shape.reach(next.angle).y {
      field.stones.put(id, none)
      returned += 1
    } else if next != pose {
      field.stones.put(id, next)
    }
  }

  returned
}

fn next_pose(field: Field, id: StoneId, pose: Pose) -> Pose? {
  // A stone that was let go inside something, or that new snow has drifted around, works its way
  // up.
  if not fits(field, id, pose, stones_under(field, id, pose)) {
    return Pose { ..pose.moved(vec2(0, -rising_speed)), speed: gravity }
  }

  others = ~stones.only(id)
  for drop in [min(pose.speed + gravity, top_speed), pose.speed / 2 + gravity, gravity] {
    fallen = pose.moved(vec2(0, drop))
    if fits(field, id, fallen, others) { return fallen }
  }

  for slide in slides {
    for turn in turns {
      if slide == 0 and turn == 0 { continue }
      nudged = pose.moved(vec2(slide, slide.abs() * friction + turn.abs() * stiffness), turn: turn)
      if fits(field, id, nudged, others) { return nudged }
    }
  }

  none
}

// When two stones overlap, only the upper one gives way. Otherwise they'd rise together for ever.
fn stones_under(field: Field, id: StoneId, pose: Pose) -> StoneSet {
  var set: StoneSet = 0
  for other in 0..stones.count {
    lying = field.stones.all[other].pose else continue
    if (lying.center.y, other) > (pose.center.y, id) { set |= stones.only(other) }
  }

  set
}

// Stones meet each other by their outlines. Their cells have stairs, by which two stones could hook
// on to each other and hang in the air.
fn fits(field: Field, id: StoneId, pose: Pose, obstacles: StoneSet) -> Bool {
  stone = field.stones.all[id]
  for k in 0..stones.count {
    other = field.stones.all[k]
    lying = other.pose else continue
    if obstacles & stones.only(k) != 0 and stone.shape.overlaps(pose, other.shape, lying) {
      return false
    }
  }

  // A thin blade can slip between the probes, so the cells are looked at too.
  turn = direction(pose.angle)
  stone.probes.all(probe => firmness_at(field, pose.center + probe.rotate(turn)) < firm)
    and stone.shape.footprint(pose).all(cell => fullness(field, cell) < firm)
}

// Blending the four nearest cells turns the snow's stairs into slopes that a stone can slide on.
fn firmness_at(field: Field, at: Vec2) -> F32 {
  (column, row) = (whole(at.x - 0.5), whole(at.y - 0.5))
  across = fract(at.x - 0.5)
  upper = mix(firmness(field, column, row), firmness(field, column + 1, row), across)
  lower = mix(firmness(field, column, row + 1), firmness(field, column + 1, row + 1), across)
  mix(upper, lower, fract(at.y - 0.5))
}

fn firmness(field: Field, column: Column, y: Column) -> F32 {
  row = Row.of(y) else return if y < 0 { 0 } else { 1 }
  fullness(field, cell_at(column, row))
}

fn fullness(field: Field, cell: Cell) -> F32 { F32(field.snow.cells[cell]) / F32(snow.full) }
