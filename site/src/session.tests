import random
import shading { vec2 }

test "a stone that's dragged past the window's edge is let go where it can still be seen" {
  camera = framing.camera(1.2)
  var world = World.new(1)
  from = world.field.stones.all[0].pose?.center else panic("The stone is in the pile.")
  obey(edit world, :point(framing.uv_of(camera, from), true), :dust, camera)
  for is_pressed in [true, false] {
    obey(edit world, :point(vec2(1.2, 0.3), is_pressed), :dust, camera)
  }

  to = world.field.stones.all[0].pose?.center else panic("The stone is in the pile.")
  expect 0.99 < framing.uv_of(camera, to).x < 1.01
}

test "the hand is at the place in the window that's nearest to the pointer" {
  var world = World.new(1), rng = random.new(1)
  for _ in 0..3000 {
    // The pointer's place is in hundredths of the window.
    (x, y) = (rng.between(-500, 600), rng.between(-500, 600))
    camera = framing.camera(F32(rng.between(20, 600)) / 100)
    obey(edit world, :point(vec2(F32(x), F32(y)) / 100, rng.below(2) == 0), :dust, camera)
    seen = framing.uv_of(camera, world.hand.at else panic("The hand is off the picture.")) * 100
    expect (seen - vec2(F32(x.clamp(0, 100)), F32(y.clamp(0, 100)))).length() < 0.01
  }
}
