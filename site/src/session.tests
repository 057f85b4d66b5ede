import random
import shading { vec2 }
import ./grid { columns }
import ./sun

test "a stone that's dragged past the window's edge is let go where it can still be seen" {
  camera = framing.camera(1.2)
  var world = World.new(1), pan = Panning()
  from = world.field.stones.all[0].pose?.center else panic("The stone is in the pile.")
  obey(edit world, edit pan, :point(framing.uv_of(camera, from), true), :dust, camera)
  for is_pressed in [true, false] {
    obey(edit world, edit pan, :point(vec2(1.2, 0.3), is_pressed), :dust, camera)
  }

  to = world.field.stones.all[0].pose?.center else panic("The stone is in the pile.")
  expect 0.99 < framing.uv_of(camera, to).x < 1.01
}

test "the hand is at the place in the window that's nearest to the pointer" {
  var world = World.new(1), pan = Panning(), rng = random.new(1)
  for _ in 0..3000 {
    // The pointer's place is in hundredths of the window.
    (x, y) = (rng.between(-500, 600), rng.between(-500, 600))
    camera = framing.camera(F32(rng.between(20, 600)) / 100)
    obey(edit world, edit pan, :point(vec2(F32(x), F32(y)) / 100, rng.below(2) == 0), :dust, camera)
    seen = framing.uv_of(camera, world.hand.at else panic("The hand is off the picture.")) * 100
    expect (seen - vec2(F32(x.clamp(0, 100)), F32(y.clamp(0, 100)))).length() < 0.01
  }
}

// A world as it's shown on an upright phone, where a pixel is 230 / 390 of a cell. The bedrock's
// line is 596.9 pixels down.
data Phone { world: World, pan: Panning = Panning(), held: Tool = :dust }

fn Phone.send(edit self, next: Order) {
  obey(edit @world, edit @pan, next, @held, framing.camera(0.5))
}

fn Phone.touch(edit self, x: F32, y: F32, is_pressed: Bool = true) {
  @send(:point(vec2(x / 390, y / 780), is_pressed))
}

fn Phone.drag(edit self, from: Vec2, to: Vec2) {
  @touch(from.x, from.y)
  @touch(to.x, to.y)
  @touch(to.x, to.y, is_pressed: false)
}

// How far a stone's center is from a column, going the shorter way.
fn Phone.miss(self, id: Int, column: F32) -> F32 {
  pose = @world.field.stones.all[id].pose else panic("The stone is in the pile.")
  pose.to_local(vec2(column, pose.center.y)).length()
}

test "a press below the bedrock's line slides the field wherever it goes, and works no tool" {
  var phone = Phone { world: World.new(1), held: each(Tool.all) }
  before = phone.world
  phone.drag(vec2(200, 598), vec2(-68, 360))
  expect (phone.pan.offset - 158).abs() < 0.1
  expect phone.world.field == before.field and phone.world.path == before.path

  // The stone at column 478 is now in the middle.
  phone.held = :brush
  phone.touch(195, 360)
  expect phone.world.field.stones.all[1].pose is none and phone.world.field.stones.in_pile() == 15
}

test "a press above the bedrock's line stays with its tool, even in the foreground" {
  var phone = Phone { world: World.new(1), held: :stone }
  phone.drag(vec2(195, 596), vec2(390, 700))
  expect phone.pan.offset == 0 and phone.miss(2, 435) < 0.01
}

test "after 200 laps either way, a stone is still set down under the pointer" {
  var phone = Phone { world: World.new(1), held: :stone }
  way = each(-1, 1)
  for _ in 0..200 * 16 { phone.send(:slide(F32(way * 40) / 230)) }
  phone.touch(195, 300)
  expect phone.miss(2, 320) < 0.05
}

test "a stone in the hand stays under the pointer while the field slides" {
  var phone = Phone { world: World.new(1), held: :stone }
  phone.touch(195, 300)
  for k in 1..=40 {
    phone.send(:slide(-0.1))
    expect phone.miss(2, F32(320 - 23 * k)) < 0.01
  }
}

test "dust is poured under the pointer, and the ring is held where it shows, however far it's slid" {
  var phone = Phone { world: World.new(1) }
  phone.send(:slide(2))
  phone.drag(vec2(195, 300), vec2(195, 300))
  motes = phone.world.field.dust.motes
  expect motes.size == 7 and motes.all(mote => (mote.at.x - F32(columns) - 140).abs() < 3)

  phone.touch(283, 214)
  path = phone.world.path
  expect phone.world.hand.grip is :noon and (path.lean - sun.usual_path.lean).abs() < 0.01
  phone.send(:slide(0.37))
  expect phone.world.path == path
}

test "a world that's slid to and fro goes just as one that's left alone, in sun and in storm" {
  set_time_limit(120s)
  var phone = Phone { world: World.new(1) }, alone = World.new(1), rng = random.new(1)
  for k in 0..600 {
    phone.held = Tool.all[k % 3]
    phone.touch(F32(rng.below(390)), F32(rng.between(600, 780)), is_pressed: rng.below(8) > 0)
    phone.send(:slide(F32(rng.between(-100, 100)) / 100))
    if k == 300 {
      phone.send(:storm)
      alone.call_storm()
    }

    phone.world.step(1)
    alone.step(1)
  }

  expect phone.pan.offset != 0
  expect phone.world.field == alone.field and phone.world.sun() == alone.sun()
}
