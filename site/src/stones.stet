// The stones. Each one is either on the field or in the viewer's pile, and always keeps its shape.
import shading { Vec2 }
import ./grid { Cell, cell_count }
import ./slab { Pose, Shape }

pub const count = 16

pub type StoneId = Int where 0 <= it < count

// A set of stones, with a bit for each.
pub type StoneSet = u16

// A stone that has no pose is in the pile.
pub type Stone {
  pub readonly shape: Shape,
  pub readonly probes: List<Vec2>,
  pub readonly pose: Pose? = none,
  footprint: List<Cell> = [],
}

// `covering` says which stones cover each cell.
pub type Stones { pub readonly all: List<Stone>, pub readonly covering: List<StoneSet> }
  where all.size == count and covering.size == cell_count

pub fn Stones.new() -> Stones {
  all = List.filled_by(count, id => {
    shape = Shape.new(u8(id))
    Stone { shape, probes: shape.probes() }
  })

  Stones { all, covering: List.filled(cell_count, 0) }
}

pub fn only(id: StoneId) -> StoneSet { 1 << id }

pub fn Stones.covers(self, cell: Cell) -> Bool { @covering[cell] != 0 }

// Puts a stone somewhere on the field, or back in the pile if the pose is none.
pub fn Stones.put(edit self, id: StoneId, pose: Pose?) {
  claim identical(@all[id].pose, pose) and identical(@all[id].shape, old @all[id].shape)
  claim every other in 0..count { other == id or identical(@all[other], (old @all)[other]) }

  edit stone = @all[id]
  for cell in stone.footprint { @covering[cell] &= ~only(id) }
  stone.pose = pose
  stone.footprint = if pose is some(lying) { stone.shape.footprint(lying) } else { [] }
  for cell in stone.footprint { @covering[cell] |= only(id) }
}

pub fn Stones.in_pile(self) -> Int { @all.count(stone => stone.pose is none) }

pub fn Stones.next_in_pile(self) -> StoneId? {
  StoneId.of(try @all.find_where(stone => stone.pose is none))
}

// The stone at a place, or within `reach` of it.
pub fn Stones.near(self, at: Vec2, reach: F32) -> StoneId? {
  StoneId.of(
    try @all.find_where(
      stone => stone.pose is some(pose) and stone.shape.distance(pose.to_local(at)) < reach
    )
  )
}
