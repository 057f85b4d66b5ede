import random
import shading { vec2 }
import ./grid { columns }
import ./sun
import ./framing

test "a stone that's dragged past the window's edge is let go where it can still be seen" {
  camera = framing.camera(1.2)
  var studio = Studio(World.new(1))
  from = studio.world.field.stones.all[0].pose?.center else panic("The stone is in the pile.")
  studio.obey(:point(framing.uv_of(camera, from), true), :dust, camera)
  for is_pressed in [true, false] {
    studio.obey(:point(vec2(1.2, 0.3), is_pressed), :dust, camera)
  }

  to = studio.world.field.stones.all[0].pose?.center else panic("The stone is in the pile.")
  expect 0.99 < framing.uv_of(camera, to).x < 1.01
}

test "the hand is at the place in the window that's nearest to the pointer" {
  var studio = Studio(World.new(1)), rng = random.new(1)
  for _ in 0..3000 {
    // The pointer's place is in hundredths of the window.
    (x, y) = (rng.between(-500, 600), rng.between(-500, 600))
    camera = framing.camera(F32(rng.between(20, 600)) / 100)
    studio.obey(:point(vec2(F32(x), F32(y)) / 100, rng.below(2) == 0), :dust, camera)
    seen =
      framing.uv_of(camera, studio.world.hand.at else panic("The hand is off the picture.")) * 100
    expect (seen - vec2(F32(x.clamp(0, 100)), F32(y.clamp(0, 100)))).length() < 0.01
  }
}

// A world as it's shown on an upright phone, where a pixel is 230 / 390 of a cell. The bedrock's
// line is 596.9 pixels down.
data Phone { studio: Studio, held: Tool }

fn Phone.new(held: Tool = :dust) -> Phone { Phone { studio: Studio(World.new(1)), held } }

fn Phone.send(edit self, next: Order) { @studio.obey(next, @held, framing.camera(0.5)) }

fn Phone.touch(edit self, x: F32, y: F32, is_pressed: Bool = true) {
  @send(:point(vec2(x / 390, y / 780), is_pressed))
}

fn Phone.drag(edit self, from: Vec2, to: Vec2) {
  @touch(from.x, from.y)
  @touch(to.x, to.y)
  @touch(to.x, to.y, is_pressed: false)
}

// How far a stone's center is from a column, going the shorter way.
fn Phone.miss(self, id: Int, column: F32) -> F32 {
  pose = @studio.world.field.stones.all[id].pose else panic("The stone is in the pile.")
  pose.to_local(vec2(column, pose.center.y)).length()
}

test "a press below the bedrock's line slides the field wherever it goes, and works no tool" {
  var phone = Phone(held: each(Tool.all))
  before = phone.studio.world
  phone.drag(vec2(200, 598), vec2(-68, 360))
  expect (phone.studio.pan.offset - 158).abs() < 0.1
  expect phone.studio.world.field == before.field and phone.studio.world.path == before.path

  // The stone at column 478 is now in the middle.
  phone.held = :brush
  phone.touch(195, 360)
  expect phone.studio.world.field.stones.all[1].pose is none
    and phone.studio.world.field.stones.in_pile() == 15
}

test "a press above the bedrock's line stays with its tool, even in the foreground" {
  var phone = Phone(held: :stone)
  phone.drag(vec2(195, 596), vec2(390, 700))
  expect phone.studio.pan.offset == 0 and phone.miss(2, 435) < 0.01
}

test "after 200 laps either way, a stone is still set down under the pointer" {
  var phone = Phone(held: :stone)
  way = each(-1, 1)
  for _ in 0..200 * 16 { phone.send(:slide(F32(way * 40) / 230)) }
  phone.touch(195, 300)
  expect phone.miss(2, 320) < 0.05
}

test "a stone in the hand stays under the pointer while the field slides" {
  var phone = Phone(held: :stone)
  phone.touch(195, 300)
  for k in 1..=40 {
    phone.send(:slide(-0.1))
    expect phone.miss(2, F32(320 - 23 * k)) < 0.01
  }
}

test "dust is poured under the pointer, and the ring is held where it shows, however far it's slid" {
  var phone = Phone()
  phone.send(:slide(2))
  phone.drag(vec2(195, 300), vec2(195, 300))
  motes = phone.studio.world.field.dust.motes
  expect motes.size == 7 and motes.all(mote => (mote.at.x - F32(columns) - 140).abs() < 3)

  phone.touch(283, 214)
  path = phone.studio.world.path
  expect phone.studio.world.hand.grip is :noon and (path.lean - sun.usual_path.lean).abs() < 0.01
  phone.send(:slide(0.37))
  expect phone.studio.world.path == path
}

test "a world that's slid to and fro goes just as one that's left alone, in sun and in storm" {
  set_time_limit(120s)
  var phone = Phone(), alone = World.new(1), rng = random.new(1)
  for k in 0..600 {
    phone.held = Tool.all[k % 3]
    phone.touch(F32(rng.below(390)), F32(rng.between(600, 780)), is_pressed: rng.below(8) > 0)
    phone.send(:slide(F32(rng.between(-100, 100)) / 100))
    if k == 300 {
      phone.send(:storm)
      alone.call_storm()
    }

    phone.studio.step()
    alone.step(1)
  }

  expect phone.studio.pan.offset != 0
  expect phone.studio.world.field == alone.field and phone.studio.world.sun() == alone.sun()
}
