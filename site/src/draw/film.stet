// What a camera would do to the scene.
import graphics { Frame, Texture }
import shading { Rgb, Vec2, black, exp, smoothstep, transparent, vec2 }

const glow_height = 200

// The light that spills around the brightest things.
pub fn glow_of(edit frame: Frame, scene: Texture) -> Texture {
  width = (glow_height * frame.width / frame.height).clamp(1, 1000)
  texel = vec2(1 / F32(width), 1 / F32(glow_height))
  bright = frame.render_to_texture(
    width,
    glow_height,
    transparent,
    (edit pass) => pass.fill(pixel => {
      (highlight(scene, pixel.uv + texel / 4) + highlight(scene, pixel.uv - texel / 4)) * 0.09
    }),
  )

  across = frame.render_to_texture(width, glow_height, transparent, (edit pass) => {
    pass.fill(pixel => smear(bright, pixel.uv, vec2(texel.x, 0)))
  })

  frame.render_to_texture(width, glow_height, transparent, (edit pass) => {
    pass.fill(pixel => smear(across, pixel.uv, vec2(0, texel.y)))
  })
}

fn highlight(scene: Texture, uv: Vec2) -> Rgb {
  color = scene.sample(uv).rgb()
  color.min(shading.gray(5)) * shading.rgb(0.8, 1, 0.7) * smoothstep(0.7, 2.2, color.r)
}

fn smear(picture: Texture, uv: Vec2, step: Vec2) -> Rgb {
  var sum = black
  for k in -9..=9 {
    sum += picture.sample(uv + step * F32(k)).rgb() * exp(-F32(k).abs() / 2.5)
  }

  sum / 5
}

// Bright colors fade gently to white, and the corners are a little darker.
pub fn develop(light: Rgb, uv: Vec2) -> Rgb {
  exposure = 1.4 - (uv - 0.5).length_squared() * 0.8
  light.map(amount => 1 - exp(-amount * exposure))
}
