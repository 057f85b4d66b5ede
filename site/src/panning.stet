// How far the viewer has panned the picture. This is no part of the world, which only learns where
// on the field the pointer is.
import shading { Camera2d, Vec2, modulo, saturate }
import ./framing
import ./grid { columns }
import ./hand { Pointer }

// Where a press begins decides what it's for, until it's let go. One that has been `ended`
// does nothing more, though it's still held.
pub type Press = lifted | for_tool | for_panning | ended

// The field has been panned `pan` columns to the left. `uv` is where the pointer was last seen.
pub type Panning {
  pub readonly pan: F32 = 0,
  pub readonly press: Press = :lifted,
  uv: Vec2? = none,
}

pub fn Panning.new() -> Panning { Panning {} }

// Looks further to the right, by this share of the window's width. Whole laps are dropped, so the
// pan stays as exact after any number of them.
pub fn Panning.pan_by(edit self, share: F32, camera: Camera2d) {
  @pan = modulo(@pan + share * camera.size.x, F32(columns))
}

pub fn Panning.follow(edit self, uv: Vec2, is_pressed: Bool, camera: Camera2d) {
  claim (@press is :lifted) == not is_pressed
  claim if is_pressed and old @press is not :lifted { @press == old @press }
  claim @press is :for_panning or identical(@pan, old @pan)

  if not is_pressed {
    @press = :lifted
  } else if @press is :lifted {
    @press = if framing.is_foreground(camera, uv) { :for_panning } else { :for_tool }
  } else if @press is :for_panning and @uv is some(last) {
    @pan_by(last.x - uv.x, camera)
  }

  @uv = uv
}

pub fn Panning.pan_to(edit self, pan: F32) { @pan = pan }

pub fn Panning.end_press(edit self) {
  if @press is not :lifted { @press = :ended }
}

pub fn Panning.leave(edit self) { (@uv, @press) = (none, :lifted) }

// What the hand is told. A drag can go past the window's edge, but the hand stays in sight.
pub fn Panning.pointer(self, camera: Camera2d) -> Pointer? {
  at = framing.place_of(camera, (try @uv).map(saturate))
  Pointer { at, is_pressed: @press is :for_tool, pan: @pan }
}
