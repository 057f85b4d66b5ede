// Draws the world, from far to near.
import browser
import graphics { Frame }
import shading { Rgb, black, exp, transparent }
import ../framing
import ../world { World }
import ./ice
import ./maps { Maps }
import ./sky { Sky }

pub fn draw(world: World, canvas: HTMLCanvasElement, time: F32) {
  var frame = Frame.new(canvas)
  camera = framing.camera(F32(frame.width) / F32(frame.height))
  sky = Sky.new(world.sun(), time, camera, camera.size.y / F32(frame.height))
  maps = Maps.new(edit frame, world.field, sky)
  scene = frame.render_to_texture(frame.width, frame.height, transparent, (edit pass) => {
    pass.camera = camera
    pass.fill(pixel => sky.color_at(pixel.position_2d()))
    pass.fill_with_alpha(
      :alpha,
      pixel => ice.color_at(maps, sky, pixel.position_2d()) else transparent,
    )
  })

  frame.render_to_screen(
    black,
    (edit pass) => pass.fill(pixel => develop(pixel.sample(scene, pixel.uv).rgb())),
  )
}

// Bright colors fade gently to white, as they do on film.
fn develop(light: Rgb) -> Rgb { light.map(amount => 1 - exp(-amount * 1.25)) }
