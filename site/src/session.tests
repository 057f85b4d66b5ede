import shading { vec2 }

test "a stone that's dragged past the window's edge is let go where it can still be seen" {
  camera = framing.camera(1.2)
  var world = World.new(1)
  from = world.field.stones.all[0].pose?.center else panic("The stone is in the pile.")
  obey(edit world, :point(framing.uv_of(camera, from), true), :dust, camera)
  for is_pressed in [true, false] {
    obey(edit world, :point(vec2(1.2, 0.3), is_pressed), :dust, camera)
  }

  to = world.field.stones.all[0].pose?.center else panic("The stone is in the pile.")
  expect 0.99 < framing.uv_of(camera, to).x < 1.01
}
