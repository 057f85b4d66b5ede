// Draws the world, from far to near.
import browser
import gpu
import graphics { Frame, RenderPass }
import shading { Rgb, black, exp, transparent }
import ../field { Field }
import ../framing
import ../world { World }
import ./debris
import ./ice
import ./maps { Maps }
import ./scenery
import ./sky { Sky }

pub fn draw(world: World, canvas: HTMLCanvasElement, time: F32) {
  var frame = Frame.new(canvas)
  camera = framing.camera(F32(frame.width) / F32(frame.height))
  sky = Sky.new(world.sun(), time, camera, camera.size.y / F32(frame.height))
  maps = Maps.new(edit frame, world.field, sky)
  scene = frame.render_to_texture(frame.width, frame.height, transparent, (edit pass) => {
    pass.camera = camera
    pass.fill(pixel => scenery.color_at(sky, pixel.position_2d()))
    draw_field(edit pass, world.field, maps, sky)
  })

  frame.render_to_screen(
    black,
    (edit pass) => pass.fill(pixel => develop(pixel.sample(scene, pixel.uv).rgb())),
  )
}

fn draw_field(edit pass: RenderPass, field: Field, maps: Maps, sky: Sky) {
  pass.fill_with_alpha(
    :alpha,
    pixel => ice.color_at(maps, sky, pixel.position_2d()) else transparent,
  )
  pass.fill_with_alpha(
    :alpha,
    pixel => debris.dust_at(maps, sky, pixel.position_2d()) else transparent,
  )
  pass.draw_quads(
    gpu.Buffer.of(debris.placed(field.stones)),
    :alpha,
    stone => stone.quad(),
    (pixel, stone) => stone.color_at(maps, sky, pixel.position_2d()),
  )
  pass.draw_quads(
    gpu.Buffer.of(field.dust.motes),
    :alpha,
    mote => debris.mote_quad(mote),
    (pixel, _) => debris.mote_color(sky, pixel.uv),
  )
}

// Bright colors fade gently to white, as they do on film.
fn develop(light: Rgb) -> Rgb { light.map(amount => 1 - exp(-amount * 1.25)) }
