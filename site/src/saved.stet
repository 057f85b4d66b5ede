// A world as text, for the browser to keep. Reading mends nothing: it gives the world that was
// written, or none if the text is damaged.
import json { Json }
import shading { Vec2 }
import ./dice { Dice }
import ./dust { Dust, Grains, Mote }
import ./field { Field }
import ./grid { cell_count, columns, rows }
import ./slab { Pose }
import ./snow { Amount, Snowpack, Total }
import ./stones { Stones }
import ./storm { Storm }
import ./sun { SunPath }
import ./toppling
import ./world { World }

// A world, and how many columns its picture was panned.
pub data Sculpture { world: World, pan: F32 }

// Nearly every cell is like the one before it, so the cells are written as runs: what a cell holds,
// and how many in a row hold that. A stone that has no pose is in the pile. `offset` is the pan,
// under the name that it has in every text that's been saved.
data Saved {
  offset: F32,
  steps: Int,
  path: SunPath,
  storm: Storm?,
  dice: Dice,
  stones: List<Pose?>,
  water: Total,
  vapor: Total,
  pouch: Size,
  motes: List<Mote>,
  dust: List<(Grains, Size)>,
  snow: List<(Amount, Size)>,
}

Saved is Json { is_saved = true }

pub fn Sculpture.text(self) -> Text { write(@world, @pan) }

// This takes a sculpture's parts, so that a world that's in use can be written without a copy.
pub fn write(world: World, pan: F32) -> Text { json.encode(Saved.of(world, pan)) }

pub fn read(text: Str) -> Sculpture? { (try json.try_decode<Saved>(text)).restore() }

// Unless one of its numbers is out of range, a world is read back just as it was written.
pub proof fn reads_back(world: World, pan: F32) {
  require Saved.of(world, pan).is_in_range()

  claim read(write(world, pan)) is some(back)
    and identical(back.pan, pan)
    and identical((back.world.steps, back.world.path), (world.steps, world.path))
    and identical((back.world.storm, back.world.dice), (world.storm, world.dice))
    and identical(back.world.field.snow, world.field.snow)
    and identical(back.world.field.dust, world.field.dust)
    and every id in 0..stones.count {
      identical(back.world.field.stones.all[id].pose, world.field.stones.all[id].pose)
    }
}

fn Saved.of(world: World, pan: F32) -> Saved {
  field = world.field
  Saved {
    offset: pan,
    steps: world.steps,
    path: world.path,
    storm: world.storm,
    dice: world.dice,
    stones: field.stones.all.map(stone => stone.pose),
    water: field.snow.water,
    vapor: field.snow.vapor,
    pouch: field.dust.pouch,
    motes: field.dust.motes,
    dust: runs_of(field.dust.cells),
    snow: runs_of(field.snow.cells),
  }
}

fn Saved.restore(self) -> Sculpture? {
  if not @is_in_range() { return none }
  field = Field {
    snow: try Snowpack.restore(try cells_of(@snow), @water, @vapor),
    dust: try Dust.restore(try cells_of(@dust), @motes, @pouch),
    stones: try Stones.restore(@stones),
  }

  Sculpture { world: World.restore(field, @path, @steps, @storm, @dice), pan: @offset }
}

// No window shows this many cells, and nobody watches for this many steps.
const farthest: F32 = 1_000_000
const most_steps = 1_000_000_000_000_000

// Whether each number is one that play could have left. A NaN fails every one of these tests.
fn Saved.is_in_range(self) -> Bool {
  0 <= @offset <= F32(columns)
    and 0 <= @steps <= most_steps
    and -1 <= @path.lean <= 1
    and 0 <= @path.breadth <= 1
    and @storm?.is_sound() != false
    and not @dice.is_stuck()
    and @stones.all(stone => stone is not some(pose) or is_on_the_field(pose))
    and @motes.all(mote => is_within(mote.at, farthest) and is_within(mote.velocity, 1))
}

fn is_on_the_field(pose: Pose) -> Bool {
  0 <= pose.center.x <= F32(columns)
    and 0 <= pose.center.y <= F32(rows)
    and pose.angle.is_finite()
    and 0 <= pose.speed <= toppling.top_speed
}

fn is_within(vector: Vec2, reach: F32) -> Bool {
  vector.x.abs() <= reach and vector.y.abs() <= reach
}

spec fn spelled_out<T: Copy>(runs: [(T, Size)]) -> [T] {
  runs.flat_map(((value, count)) => range_list(0, count).map(_ => value))
}

fn runs_of<T: Equal + Copy>(cells: [T]) -> List<(T, Size)> {
  claim spelled_out(result) == cells

  var runs = List<(T, Size)>(), start = 0
  for end in 1..=cells.size {
    invariant 0 <= start < end and start <= cells.size and spelled_out(runs) == cells[..start]
    invariant every k in start..min(end, cells.size) { cells[k] == cells[start] }

    if end == cells.size or cells[end] != cells[start] {
      runs.push((cells[start], end - start))
      start = end
    }
  }

  runs
}

// Runs that would overfill the field are refused before any room is made for them.
fn cells_of<T: Copy>(runs: [(T, Size)]) -> List<T>? {
  claim if spelled_out(runs).size <= cell_count {
    result == spelled_out(runs)
  } else {
    result is none
  }

  var cells = List<T>()
  for (value, count) in runs {
    if count > cell_count - cells.size { return none }
    cells.grow_by(count, value)
  }

  cells
}
