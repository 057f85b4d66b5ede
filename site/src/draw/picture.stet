// Draws the world, from far to near.
import browser
import gpu
import graphics { Frame, RenderPass }
import shading { Camera2d, black, transparent }
import ../framing
import ../hand { Tool }
import ../snow
import ../stones
import ../world { World }
import ./debris
import ./film
import ./guides
import ./ice
import ./maps { Maps, ground }
import ./patterns { in_first_lap }
import ./scenery
import ./sky { Sky }
import ./sparks
import ./tarn
import ./weather

pub fn draw(
  world: World,
  canvas: HTMLCanvasElement,
  camera: Camera2d,
  pan: F32,
  tool: Tool,
  time: F32,
) {
  var frame = Frame.new(canvas)
  sky = Sky.new(world, time, camera, camera.size.y / F32(frame.height))
  maps = Maps.new(edit frame, world.field, sky)
  scene = frame.render_to_texture(frame.width, frame.height, transparent, (edit pass) => {
    pass.camera = camera
    pass.fill(pixel => scenery.color_at(sky, pixel.position_2d()))
    draw_field(edit pass, world, framing.panned(camera, pan), maps, sky)
    pass.camera = camera
    weather.draw_flakes(edit pass, sky)
    guides.draw(edit pass, world, tool, sky)
  })

  glow = film.glow_of(edit frame, scene)
  meltwater = F32(world.field.snow.water) / F32(snow.supply)
  frame.render_to_screen(black, (edit pass) => pass.fill(pixel => {
    at = framing.place_of(camera, pixel.uv)
    light = if at.y > ground {
      tarn.color_at(scene, sky, meltwater, pan, at)
    } else {
      scene.sample(pixel.uv).rgb()
    }

    film.develop(light + glow.sample(pixel.uv).rgb(), pixel.uv)
  }))
}

// A stone is drawn larger than its cells, so it goes under the dust, or it would hide a thin layer.
// The one in the hand goes over it.
fn draw_field(edit pass: RenderPass, world: World, camera: Camera2d, maps: Maps, sky: Sky) {
  held = stones.set_of(world.hand.held_stone())
  pass.camera = camera
  pass.fill_with_alpha(
    :alpha,
    pixel => ice.color_at(maps, sky, in_first_lap(pixel.position_2d())) else transparent,
  )
  for lap in framing.laps(camera) {
    pass.camera = lap
    draw_stones(edit pass, debris.placed(world.field.stones, ~held), maps, sky)
  }

  pass.camera = camera
  pass.fill_with_alpha(
    :alpha,
    pixel => debris.dust_at(maps, sky, in_first_lap(pixel.position_2d())) else transparent,
  )
  for lap in framing.laps(camera) {
    pass.camera = lap
    draw_stones(edit pass, debris.placed(world.field.stones, held), maps, sky)
    pass.draw_quads(
      gpu.Buffer.of(world.field.dust.motes),
      :alpha,
      mote => debris.mote_quad(mote),
      (pixel, _) => debris.mote_color(sky, pixel.uv),
    )
    sparks.draw(edit pass, world.traces.all, maps, sky)
  }
}

fn draw_stones(edit pass: RenderPass, placed: [debris.Placed], maps: Maps, sky: Sky) {
  pass.draw_quads(
    gpu.Buffer.of(placed),
    :alpha,
    stone => stone.quad(),
    (pixel, stone) => stone.color_at(maps, sky, pixel.position_2d()),
  )
}
