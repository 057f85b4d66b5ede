import random
import ./sun { SunPath }

// Worlds that are told apart by a number, which is kept as the lean of the sun's path.
fn numbered(take world: World, number: Int) -> World {
  world.path = SunPath { lean: F32(number), breadth: 0 }
  world
}

fn number_of(world: World) -> Int { world.path.lean.to_int_clamped() }

// The plain version has a pile of worlds on each side of the one in view.
data Piles { behind: List<Int>, in_view: Int, is_moment: Bool, ahead: List<(Int, Bool)> = [] }

fn Piles.change_to(edit self, number: Int) {
  @ahead = []
  if number == @in_view { return }
  if @is_moment { @behind.push(@in_view) }
  (@in_view, @is_moment) = (number, @behind.last() == number)
  if @is_moment { _ = @behind.pop() }
}

fn Piles.remember(edit self) {
  (@is_moment, @ahead) = (true, [])
  if @behind.size == 50 { _ = @behind.remove(0) }
}

fn Piles.back(edit self) {
  number = @behind.pop() else return
  @ahead.push((@in_view, @is_moment))
  (@in_view, @is_moment) = (number, true)
}

fn Piles.forward(edit self) {
  next = @ahead.pop() else return
  @behind.push(@in_view)
  (@in_view, @is_moment) = next
}

test "Back and Forward go just as they would with two plain piles, up to the limit and past it" {
  set_time_limit(120s)
  var world = numbered(World.new(1), 0), rng = random.new(each(0..3)), most_behind = 0
  var timeline = Timeline(:opening, world)
  var piles = Piles { behind: [], in_view: 0, is_moment: true }
  for _ in 0..2000 {
    match rng.below(20) {
      0..=8 => {
        number = rng.below(6)
        timeline.go_on()
        world = numbered(world, number)
        piles.change_to(number)
      }
      9..=16 => {
        timeline.remember(:pouring, world)
        piles.remember()
      }
      else => for _ in 0..rng.between(1, 3) {
        is_back = rng.below(2) == 0
        next = if is_back { timeline.back(world) } else { timeline.forward() }
        if next is some(moment) { world = moment.world }
        if is_back { piles.back() } else { piles.forward() }
      }
    }

    expect number_of(world) == piles.in_view
    expect timeline.can_go_back(world) == not piles.behind.is_empty()
    expect timeline.can_go_forward() == not piles.ahead.is_empty()
    most_behind = max(most_behind, piles.behind.size)
  }

  expect most_behind == 50
}

test "a moment that's remembered again is named for its new sequel, unless it's a dawn" {
  (first, name) = each((Occasion.dawn, Occasion.dawn), (Occasion.brushing, Occasion.storm))
  world = World.new(1)
  var timeline = Timeline(:opening, numbered(world, 1))
  timeline.remember(first, world)
  timeline.remember(:storm, world)
  expect timeline.moments.map(moment => moment.occasion) == [Occasion.opening, name]
}
