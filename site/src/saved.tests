import random
import shading { vec2 }
import ./grid { cell_at }
import ./hand { Pointer, Tool }
import ./helpers/fields { pose_of }

// Saving leaves out just the hand, the traces and the count of notices.
fn comes_back(world: World, pan: F32) -> Bool {
  sculpture = read(write(world, pan)) else return false
  sculpture.world.is_same_as(world)
    and sculpture.world.dice == world.dice
    and sculpture.world.hand.grip is :open
    and sculpture.pan == pan
}

// A storm, with grains in the air and a stone in the hand.
fn busy_world() -> World {
  var world = World.new(1)
  world.call_storm()
  for (tool, x, steps) in [(Tool.dust, 300, 200), (Tool.stone, 360, 5)] {
    world.point(none, tool)
    world.point(Pointer { at: vec2(F32(x), 0), is_pressed: true }, tool)
    for _ in 0..steps { world.step(1) }
  }

  world
}

test "a world that's read back goes on just as the one that was written, to its storm's end" {
  set_time_limit(120s)
  var world = busy_world()
  expect world.field.dust.motes.size > 300 and world.hand.held_stone() == 2
  expect comes_back(world, 123.456)

  var again = (read(write(world, 0)) else panic("It's called damaged.")).world
  world.point(none, :stone)
  while world.is_snowing() {
    world.step(1)
    again.step(1)
  }

  expect again.is_same_as(world) and (again.field.stones.all[2].pose?.center.y else 0) > 40
}

test "no world that play can reach is called damaged, or comes back changed" {
  set_time_limit(240s)
  var world = World.new(1), rng = random.new(each(0..4))
  for _ in 0..150 {
    // The pointer goes as far as it could in a very wide or a very tall window.
    far = if rng.below(5) == 0 { 20 } else { 1 }
    at = vec2(F32(rng.between(-200, 900) * far), F32(rng.between(-100, 240) * far))
    tool = rng.choice([Tool.dust, :dust, :stone, :stone, :stone, :brush]) else :dust
    world.point(Pointer { at, is_pressed: rng.below(3) > 0, pan: F32(rng.below(640)) }, tool)
    if rng.below(40) == 0 { world.call_storm() }
    pace = rng.below(9)
    for _ in 0..rng.below(30) { world.step(pace) }
    expect comes_back(world, F32(rng.below(6401)) / 10)
  }
}

test "a text that's cut short anywhere is damaged" {
  text = write(busy_world(), 0)
  for size in 0..text.size by 97 { expect read(text[..size]) is none }
  expect read(text[..text.size - 1]) is none and read(text) is not none
}

fn change_cells<T: Equal + Copy>(edit runs: List<(T, Size)>, change: fn(edit List<T>)) {
  var cells = cells_of(runs) else panic("There are too many cells.")
  change(edit cells)
  runs = runs_of(cells)
}

type Damage =
  | grain_in_the_pouch
  | grain_in_a_cell
  | grain_in_the_air
  | grain_gone
  | grain_out_of_reach
  | grain_too_fast
  | snow_in_midair
  | snow_gone
  | water_made
  | cells_missing
  | endless_run
  | stone_gone
  | stone_made
  | stone_underground
  | stone_off_the_end
  | stone_nowhere
  | stone_too_fast
  | sun_astray
  | before_time
  | panned_astray

// `pose` is the first stone's.
fn Saved.suffer(edit self, damage: Damage, pose: Pose) {
  (deep, midair) = (cell_at(9, 170), cell_at(9, 20))
  match damage {
    :grain_in_the_pouch => @pouch += 1
    :grain_in_a_cell => change_cells(edit @dust, (edit cells) => cells[midair] = 1)
    :grain_in_the_air => @motes.push(@motes[0])
    :grain_gone => _ = @motes.pop()
    :grain_out_of_reach => @motes[0].at.y = -1e20
    :grain_too_fast => @motes[0].velocity.y = F32.nan()
    :snow_in_midair => change_cells(edit @snow, (edit cells) => cells.swap(deep, midair))
    :snow_gone => change_cells(edit @snow, (edit cells) => cells[deep] -= 1)
    :water_made => @water += 1
    :cells_missing => _ = @dust.pop()
    :endless_run => @snow[0].1 = 1 << 50
    :stone_gone => _ = @stones.pop()
    :stone_made => @stones.push(pose)
    :stone_underground => @stones[0] = Pose { ..pose, center: vec2(100, 300) }
    :stone_off_the_end => @stones[0] = Pose { ..pose, center: vec2(-1, 50) }
    :stone_nowhere => @stones[0] = Pose { ..pose, angle: F32.infinity() }
    :stone_too_fast => @stones[0] = Pose { ..pose, speed: 500 }
    :sun_astray => @path.lean = 7
    :before_time => @steps = -1
    :panned_astray => @offset = F32.nan()
  }
}

test "a world that breaks any rule is damaged" {
  set_time_limit(120s)
  world = busy_world()
  whole = Saved.of(world, 0)
  expect read(json.encode(whole)) is not none
  for damage in Damage.all {
    var damaged = copy whole
    damaged.suffer(damage, pose_of(world.field, 0))
    expect (damage, read(json.encode(damaged)) is none) == (damage, true)
  }
}

test "so is one with a storm that can't end, stuck dice or a cell that's too full" {
  world = busy_world()
  text = write(world, 0)
  for (sound, damaged) in [
    (`"age":205`, `"age":-9000000`),
    (`"surface":[`, `"surface":[50,`),
    (json.encode(world.dice), `{"state":0}`),
    (`[10000,`, `[10001,`),
    (`[16,`, `[17,`),
  ] {
    expect text.contains(sound) and read(text.replace(sound, damaged)) is none
  }
}
