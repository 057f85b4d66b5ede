// Finds room for a grain that has come down, or that was poured inside something. It goes straight
// up if no snow is in the way. Otherwise it takes the nearest room in its hollow, through heaps and
// stones, and only when there's none does it go up through the snow.
//
// It may cross snow because it has no cell to wait in, and each grain that's left in the air costs
// time in every step. A grain that has a cell never does that (displacing.stet).
import ./field { Field }
import ./grid { Cell, Way, above, below, neighbor }
import ./room { admits_mote }
import ./stones { StoneId }

// This order decides between rooms that are equally near, so changing it changes where grains land.
const ways: [Way; 4] = [:up, :left, :right, :down]

// The cells that are still to be looked at. Going down, or into a stone, is a detour that's left
// until there's no other way.
data Search { start: Cell, ahead: Deque<Cell> = Deque(), detours: Deque<Cell> = Deque() }

// The searches of one step. A grain that's in a cell which a search has reached carries on with
// that one, so a full cave isn't gone through again for each grain. That's only right while cells
// fill and none empties, so these mustn't be kept for another step.
pub type Searches { all: List<Search> = [], reached_by: Map<Cell, Size> = Map() }

pub fn Searches.new() -> Searches { Searches {} }

// It's none only if snow shuts the grain off from the sky, all the way to the top of the grid.
pub fn Searches.room_for(edit self, field: Field, start: Cell, held: StoneId?) -> Cell? {
  claim if result is some(cell) { admits_mote(field, cell, held) }

  if admits_mote(field, start, held) { return start }
  id = @reached_by.get(start) else @begin(field, start, held)
  loop {
    edit search = @all[id]
    cell = search.ahead.pop_front() else search.detours.pop_front() else {
      outlet = room_above(field, search.start, held).cell
      if not @reach(id, outlet) { return none }
      continue
    }

    if admits_mote(field, cell, held) {
      search.ahead.push_front(cell)
      return cell
    }

    if not field.snow.has(cell) { @spread(id, field, cell, held) }
  }
}

fn Searches.begin(edit self, field: Field, start: Cell, held: StoneId?) -> Size {
  id = @all.size
  @all.push(Search { start })
  outlet = room_above(field, start, held)
  if not outlet.is_through_snow { @reach(id, outlet.cell) }
  @reach(id, start)
  id
}

fn Searches.spread(edit self, id: Size, field: Field, from: Cell, held: StoneId?) {
  is_in_stone = field.stones.covers_without(from, held)
  for way in ways {
    near = neighbor(from, way)
    if field.snow.has(near) { continue }
    is_into_stone = not is_in_stone and field.stones.covers_without(near, held)
    @reach(id, near, is_detour: is_into_stone or near == below(from))
  }
}

// Returns false if this search has been there already.
fn Searches.reach(edit self, id: Size, cell: Cell, is_detour: Bool = false) -> ignorable Bool {
  if @reached_by.get(cell) == id { return false }
  @reached_by[cell] = id
  if is_detour { @all[id].detours.push_back(cell) } else { @all[id].ahead.push_back(cell) }
  true
}

data Outlet { cell: Cell, is_through_snow: Bool }

// The first room straight above a cell, or the top of the grid if there's none.
fn room_above(field: Field, start: Cell, held: StoneId?) -> Outlet {
  var cell = start, is_through_snow = false
  while not admits_mote(field, cell, held) {
    if field.snow.has(cell) { is_through_snow = true }
    cell = above(cell) else break
  }

  Outlet { cell, is_through_snow }
}
