// The stones. Each one is either on the field or in the viewer's pile, and always keeps its shape.
import shading { Vec2 }
import ./grid { Cell, cell_count }
import ./slab { Pose, Shape }

pub const count = 16

pub type StoneId = Int where 0 <= it < count

// A set of stones, with a bit for each.
pub type StoneSet = u16

// A stone that has no pose is in the pile.
pub type Stone {
  pub readonly shape: Shape,
  pub readonly probes: List<Vec2>,
  pub readonly pose: Pose? = none,
  pub readonly footprint: List<Cell> = [],
}

// `covering` says which stones cover each cell.
pub type Stones { pub readonly all: List<Stone>, pub readonly covering: List<StoneSet> }
  where all.size == count and covering.size == cell_count
  // Each stone has the shape that it began with.
  claim every id in 0..count { identical(@all[id].shape, Shape.new(u8(id))) }
  // A stone covers just the cells where it lies now, and none while it's in the pile.
  claim every stone in @all { stone.footprint == cells_under(stone.shape, stone.pose) }
  claim every id in 0..count {
    every cell in 0..cell_count { is_in(@covering[cell], id) == @all[id].footprint.has(cell) }
  }

fn cells_under(shape: Shape, pose: Pose?) -> List<Cell> {
  if pose is some(lying) { shape.footprint(lying) } else { [] }
}

spec fn is_in(set: StoneSet, id: StoneId) -> Bool { (set >> id) & 1 == 1 }

pub fn Stones.new() -> Stones {
  all = List.filled_by(count, id => {
    shape = Shape.new(u8(id))
    Stone { shape, probes: shape.probes() }
  })

  Stones { all, covering: List.filled(cell_count, 0) }
}

// Stones that were saved as their poses alone. They're refused unless all sixteen are there.
pub fn Stones.restore(poses: [Pose?]) -> Stones? {
  claim (result is none) == (poses.size != 16)
  claim if result is some(stones) {
    every id in 0..count { identical(stones.all[id].pose, poses[id]) }
  }

  if poses.size != count { return none }
  var restored = Stones()
  for id in 0..count { restored.put(id, poses[id]) }
  restored
}

pub fn only(id: StoneId) -> StoneSet { 1 << id }

pub fn set_of(stone: StoneId?) -> StoneSet {
  if stone is some(id) { only(id) } else { 0 }
}

pub fn Stones.covers(self, cell: Cell) -> Bool {
  claim result == any stone in @all {
    stone.pose is some(pose) and stone.shape.footprint(pose).has(cell)
  }

  @covering[cell] != 0
}

// Whether a cell is covered, leaving out the stone that's in the hand.
pub fn Stones.covers_without(self, cell: Cell, held: StoneId?) -> Bool {
  claim result == any id in 0..count { held != id and @all[id].footprint.has(cell) }

  @covering[cell] & ~set_of(held) != 0
}

// Puts a stone somewhere on the field, or back in the pile if the pose is none.
pub fn Stones.put(edit self, id: StoneId, pose: Pose?) {
  claim identical(@all[id].pose, pose) and identical(@all[id].shape, old @all[id].shape)
  claim every other in 0..count { other == id or identical(@all[other], (old @all)[other]) }

  edit stone = @all[id]
  mark(edit @covering, stone.footprint, id, false)
  stone.pose = pose
  stone.footprint = cells_under(stone.shape, pose)
  mark(edit @covering, stone.footprint, id, true)
}

fn mark(edit covering: List<StoneSet>, cells: [Cell], id: StoneId, is_covered: Bool) {
  require covering.size == cell_count
  claim is_marked(old covering, covering, cells, id, is_covered)

  for k, cell in cells {
    invariant is_marked(old covering, covering, cells[..k], id, is_covered)

    covering[cell] = marked(covering[cell], id, is_covered)
  }
}

spec fn is_marked(
  before: [StoneSet],
  after: [StoneSet],
  cells: [Cell],
  id: StoneId,
  is_covered: Bool,
) -> Bool {
  before.size == cell_count and after.size == cell_count and every other in 0..count {
    every cell in 0..cell_count {
      is_in(after[cell], other)
        == if other == id and cells.has(cell) { is_covered } else { is_in(before[cell], other) }
    }
  }
}

fn marked(set: StoneSet, id: StoneId, is_covered: Bool) -> StoneSet {
  claim every other in 0..16 {
    is_in(result, other) == if other == id { is_covered } else { is_in(set, other) }
  }

  if is_covered { set | only(id) } else { set & ~only(id) }
}

// Some stone that was on the field is now in the pile.
pub spec fn is_one_gone(before: Stones, after: Stones) -> Bool {
  any id in 0..count {
    before.all[id].pose is not none and after.all[id].pose is none
  }
}

pub fn Stones.in_pile(self) -> Int { @all.count(stone => stone.pose is none) }

pub fn Stones.next_in_pile(self) -> StoneId? {
  StoneId.of(try @all.find_where(stone => stone.pose is none))
}

// The stone at a place, or within `reach` of it.
pub fn Stones.near(self, at: Vec2, reach: F32) -> StoneId? {
  StoneId.of(
    try @all.find_where(
      stone => stone.pose is some(pose) and stone.shape.distance(pose.to_local(at)) < reach
    )
  )
}
