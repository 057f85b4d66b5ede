import random
import shading { vec2 }
import ./hand { Tool }
import ./helpers/fields { pose_of }
import ./helpers/viewer { Viewer, pixel }
import ./studio { Studio }
import ./sun
import ./world { World }

test "a stone that's dragged past the window's edge is let go where it can still be seen" {
  camera = framing.camera(1.2)
  var studio = Studio(World.new(1))
  from = pose_of(studio.world.field, 0).center
  studio.obey(:point(framing.uv_of(camera, from), true), :dust, camera)
  for is_pressed in [true, false] {
    studio.obey(:point(vec2(1.2, 0.3), is_pressed), :dust, camera)
  }

  to = pose_of(studio.world.field, 0).center
  expect 0.99 < framing.uv_of(camera, to).x < 1.01
}

test "the hand is at the place in the window that's nearest to the pointer" {
  var studio = Studio(World.new(1)), rng = random.new(1)
  for _ in 0..3000 {
    // The pointer's place is in hundredths of the window.
    (x, y) = (rng.between(-500, 600), rng.between(-500, 600))
    camera = framing.camera(F32(rng.between(20, 600)) / 100)
    studio.obey(:point(vec2(F32(x), F32(y)) / 100, rng.below(2) == 0), :dust, camera)
    seen =
      framing.uv_of(camera, studio.world.hand.at else panic("The hand is off the picture.")) * 100
    expect (seen - vec2(F32(x.clamp(0, 100)), F32(y.clamp(0, 100)))).length() < 0.01
  }
}

// How far a stone's center is from a column, going the shorter way.
fn miss(viewer: Viewer, id: Int, column: F32) -> F32 {
  pose = pose_of(viewer.studio.world.field, id)
  pose.to_local(vec2(column, pose.center.y)).length()
}

test "a press below the bedrock's line pans the field wherever it goes, and works no tool" {
  var viewer = Viewer.on_a_phone(each(Tool.all))
  before = viewer.studio.world
  viewer.flick(pixel(200, 598), pixel(-68, 360))
  expect (viewer.studio.panning.pan - 158).abs() < 0.1
  expect viewer.studio.world.field == before.field and viewer.studio.world.path == before.path

  // The stone at column 478 is now in the middle.
  viewer.tool = :brush
  viewer.point(pixel(195, 360))
  expect viewer.studio.world.field.stones.all[1].pose is none
    and viewer.studio.world.field.stones.in_pile() == 15
}

test "a press above the bedrock's line stays with its tool, even in the foreground" {
  var viewer = Viewer.on_a_phone(:stone)
  viewer.flick(pixel(195, 596), pixel(390, 700))
  expect viewer.studio.panning.pan == 0 and miss(viewer, 2, 435) < 0.01
}

test "after 200 laps either way, a stone is still set down under the pointer" {
  var viewer = Viewer.on_a_phone(:stone)
  way = each(-1, 1)
  for _ in 0..200 * 16 { viewer.send(:pan_by(F32(way * 40) / 230)) }
  viewer.point(pixel(195, 300))
  expect miss(viewer, 2, 320) < 0.05
}

test "a stone in the hand stays under the pointer while the field pans" {
  var viewer = Viewer.on_a_phone(:stone)
  viewer.point(pixel(195, 300))
  for k in 1..=40 {
    viewer.send(:pan_by(-0.1))
    expect miss(viewer, 2, F32(320 - 23 * k)) < 0.01
  }
}

test "dust is poured under the pointer, and the ring is held where it shows, however far it's panned" {
  var viewer = Viewer.on_a_phone(:dust)
  viewer.send(:pan_by(2))
  viewer.tap(pixel(195, 300))
  motes = viewer.studio.world.field.dust.motes
  expect motes.size == 7 and motes.all(mote => (mote.at.x - F32(columns) - 140).abs() < 3)

  viewer.point(pixel(283, 214))
  path = viewer.studio.world.path
  expect viewer.studio.world.hand.grip is :noon and (path.lean - sun.usual_path.lean).abs() < 0.01
  viewer.send(:pan_by(0.37))
  expect viewer.studio.world.path == path
}

test "a world that's panned to and fro goes just as one that's left alone, in sun and in storm" {
  set_time_limit(120s)
  var viewer = Viewer.on_a_phone(:dust), alone = World.new(1), rng = random.new(1)
  for k in 0..600 {
    viewer.tool = Tool.all[k % Tool.all.size]
    at = pixel(F32(rng.below(390)), F32(rng.between(600, 780)))
    viewer.point(at, is_pressed: rng.below(8) > 0)
    viewer.send(:pan_by(F32(rng.between(-100, 100)) / 100))
    if k == 300 {
      viewer.send(:storm)
      alone.call_storm()
    }

    viewer.studio.step()
    alone.step(1)
  }

  expect viewer.studio.panning.pan != 0
  expect viewer.studio.world.field == alone.field and viewer.studio.world.sun() == alone.sun()
}
