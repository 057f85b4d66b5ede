// Draws the world, from far to near.
import browser
import gpu
import graphics { Frame, RenderPass }
import shading { Camera2d, black, transparent }
import ../field { Field }
import ../framing
import ../hand { Tool }
import ../snow
import ../world { World }
import ./debris
import ./film
import ./guides
import ./ice
import ./maps { Maps, ground }
import ./scenery
import ./sky { Sky }
import ./sparks
import ./tarn
import ./weather

pub fn draw(world: World, canvas: HTMLCanvasElement, camera: Camera2d, tool: Tool, time: F32) {
  var frame = Frame.new(canvas)
  sky = Sky.new(world, time, camera, camera.size.y / F32(frame.height))
  maps = Maps.new(edit frame, world.field, sky)
  scene = frame.render_to_texture(frame.width, frame.height, transparent, (edit pass) => {
    pass.camera = camera
    pass.fill(pixel => scenery.color_at(sky, pixel.position_2d()))
    draw_cells(edit pass, maps, sky)
    for lap in framing.laps(camera) {
      pass.camera = lap
      draw_debris(edit pass, world.field, maps, sky)
      sparks.draw(edit pass, world.traces.all, maps, sky)
    }

    pass.camera = camera
    weather.draw_flakes(edit pass, sky)
    guides.draw(edit pass, world, tool, sky)
  })

  glow = film.glow_of(edit frame, scene)
  meltwater = F32(world.field.snow.water) / F32(snow.supply)
  frame.render_to_screen(black, (edit pass) => pass.fill(pixel => {
    at = framing.place_of(camera, pixel.uv)
    light = if at.y > ground {
      tarn.color_at(scene, sky, meltwater, at)
    } else {
      scene.sample(pixel.uv).rgb()
    }

    film.develop(light + glow.sample(pixel.uv).rgb(), pixel.uv)
  }))
}

fn draw_cells(edit pass: RenderPass, maps: Maps, sky: Sky) {
  pass.fill_with_alpha(
    :alpha,
    pixel => ice.color_at(maps, sky, pixel.position_2d()) else transparent,
  )
  pass.fill_with_alpha(
    :alpha,
    pixel => debris.dust_at(maps, sky, pixel.position_2d()) else transparent,
  )
}

fn draw_debris(edit pass: RenderPass, field: Field, maps: Maps, sky: Sky) {
  pass.draw_quads(
    gpu.Buffer.of(debris.placed(field.stones)),
    :alpha,
    stone => stone.quad(),
    (pixel, stone) => stone.color_at(maps, sky, pixel.position_2d()),
  )
  pass.draw_quads(
    gpu.Buffer.of(field.dust.motes),
    :alpha,
    mote => debris.mote_quad(mote),
    (pixel, _) => debris.mote_color(sky, pixel.uv),
  )
}
