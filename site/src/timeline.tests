import random
import shading { vec2 }
import ./dice { Dice }
import ./dust { Mote }
import ./field { Field }
import ./grid { cell_at }
import ./slab { Pose }
import ./snow { Snowpack }
import ./storm { Storm }
import ./sun { SunPath }

// Worlds that are told apart by a number, which is kept as the lean of the sun's path.
fn numbered(take world: World, number: Int) -> World {
  world.path = SunPath { lean: F32(number), breadth: 0 }
  world
}

fn number_of(world: World) -> Int { world.path.lean.to_int_clamped() }

// The plain version has a pile of worlds on each side of the one in view.
data Piles { behind: List<Int>, in_view: Int, is_moment: Bool, ahead: List<(Int, Bool)> = [] }

fn Piles.change_to(edit self, number: Int) {
  @ahead = []
  if number == @in_view { return }
  if @is_moment { @behind.push(@in_view) }
  (@in_view, @is_moment) = (number, @behind.last() == number)
  if @is_moment { _ = @behind.pop() }
}

fn Piles.remember(edit self) {
  (@is_moment, @ahead) = (true, [])
  if @behind.size == 50 { _ = @behind.remove(0) }
}

fn Piles.back(edit self) {
  number = @behind.pop() else return
  @ahead.push((@in_view, @is_moment))
  (@in_view, @is_moment) = (number, true)
}

fn Piles.forward(edit self) {
  next = @ahead.pop() else return
  @behind.push(@in_view)
  (@in_view, @is_moment) = next
}

test "Back and Forward go just as they would with two plain piles, up to the limit and past it" {
  set_time_limit(120s)
  var world = numbered(World.new(1), 0), rng = random.new(each(0..3)), most_behind = 0
  var timeline = Timeline(:opening, world)
  var piles = Piles { behind: [], in_view: 0, is_moment: true }
  for _ in 0..2000 {
    match rng.below(20) {
      0..=8 => {
        number = rng.below(6)
        timeline.go_on()
        world = numbered(world, number)
        piles.change_to(number)
      }
      9..=16 => {
        timeline.remember(:pouring, world)
        piles.remember()
      }
      else => for _ in 0..rng.between(1, 3) {
        is_back = rng.below(2) == 0
        next = if is_back { timeline.back(world) } else { timeline.forward() }
        if next is some(moment) { world = moment.world }
        if is_back { piles.back() } else { piles.forward() }
      }
    }

    expect number_of(world) == piles.in_view
    expect timeline.can_go_back(world) == not piles.behind.is_empty()
    expect timeline.can_go_forward() == not piles.ahead.is_empty()
    most_behind = max(most_behind, piles.behind.size)
  }

  expect most_behind == 50
}

test "a moment that's remembered again is named for its new sequel, unless it's a dawn" {
  (first, name) = each((Occasion.dawn, Occasion.dawn), (Occasion.brushing, Occasion.storm))
  world = World.new(1)
  var timeline = Timeline(:opening, numbered(world, 1))
  timeline.remember(first, world)
  timeline.remember(:storm, world)
  expect timeline.moments.map(moment => moment.occasion) == [Occasion.opening, name]
}

type Part =
  | snow
  | water_and_vapor
  | lying_dust
  | falling_dust
  | stone
  | lean
  | arch
  | hour
  | storm
  | storm_age
  | storm_drifts

fn changed_in(world: World, part: Part) -> World {
  var field = copy world.field, path = world.path, steps = world.steps, storm = copy world.storm
  pack = world.field.snow
  match part {
    :snow => {
      var cells = copy pack.cells
      cells.swap(cell_at(0, 191), cell_at(1, 191))
      field.snow = Snowpack.restore(cells, pack.water, pack.vapor) else panic("It's unsound.")
    }
    :water_and_vapor => field.snow =
      Snowpack.restore(pack.cells, pack.water + 1, pack.vapor - 1) else panic("It's unsound.")
    :lying_dust => field.dust.shift(cell_at(5, 191), cell_at(6, 191), 1)
    :falling_dust => field.dust.move_mote(0, Mote { at: vec2(9, 10), velocity: vec2(0, 0) })
    :stone => field.stones.put(0, Pose { center: vec2(100, 100), angle: 0.1 })
    :lean => path.lean = 0
    :arch => path.breadth = 0
    :hour => steps += 1
    :storm => storm = none
    :storm_age => if edit storm is some(blowing) {
      var elsewhere = Field {}
      blowing.step(edit elsewhere)
    }
    :storm_drifts => storm = Storm(2)
  }

  World.restore(field, path, steps, storm, world.dice)
}

test "Back undoes a change to any one part of a world, and Forward redoes it" {
  var field = Field {}
  field.snow.lay(cell_at(0, 191), 1)
  field.dust.place(cell_at(5, 191), 1)
  field.dust.throw(Mote { at: vec2(9, 9), velocity: vec2(0, 0) })
  field.stones.put(0, Pose { center: vec2(100, 100) })
  before = World.restore(field, SunPath { lean: 1, breadth: 1 }, 0, Storm(1), Dice(1))
  after = changed_in(before, each(Part.all))
  var timeline = Timeline(:opening, before)
  expect timeline.back(after) is some(earlier) and earlier.world == before
  expect timeline.forward() is some(later) and later.world == after
}
