// The canvas, and the two ways to work on it: with a pointer, or with the arrows and the space bar.
import browser
import icons { Icon }
import shading { vec2 }
import extra/gestures
import ./framing
import ./session

type Presser = pointer(Int) | space_bar

pub fn turn_wheel(event: PointerEvent) {
  share = pan_for(event) else return
  event.prevent_default()
  session.order(:pan_by(share))
}

// The wheel pans the picture whichever way it's turned. With Ctrl or Command, which is also how a
// trackpad's pinch arrives, it's left for the browser to zoom.
fn pan_for(turn: PointerEvent) -> F32? {
  if turn.ctrl or turn.meta { return none }
  motion = gestures.wheel(turn)
  pixels = if motion.dx.abs() > motion.dy.abs() { motion.dx } else { motion.dy }
  F32(-pixels / max(turn.width, 1.0))
}

pub view Picture() {
  // Only the finger, button or key that pressed first is followed.
  var pressed: Presser? = none
  var can_pan = false

  // Where the keys are aimed, in hundredths of the window. It's marked while they're in use.
  var across = 50
  var down = 30
  var is_aiming = false

  fn follow(event: PointerEvent) {
    if @pressed is some(presser) and presser != :pointer(event.id) { return }
    @is_aiming = false
    uv = vec2(F32(event.x / max(event.width, 1.0)), F32(event.y / max(event.height, 1.0)))
    if @pressed is none {
      camera = framing.camera(F32(max(event.width, 1.0) / max(event.height, 1.0)))
      @can_pan = framing.is_foreground(camera, uv)
    }

    session.order(:point(uv, @pressed is not none))
  }

  fn press(event: PointerEvent) {
    if @pressed is none and event.button == 0 { @pressed = :pointer(event.id) }
    follow(event)
  }

  fn release(event: PointerEvent) {
    if @pressed == some(:pointer(event.id)) { @pressed = none }
    follow(event)
  }

  fn aim() {
    @is_aiming = true
    session.order(:point(vec2(F32(@across), F32(@down)) / 100, @pressed is not none))
  }

  // At the window's edge the mark stays, and the picture pans instead.
  fn move_across(step: Int) {
    if 0 <= @across + step <= 100 {
      @across += step
    } else {
      session.order(:pan_by(F32(step) / 100))
    }
  }

  fn press_key(event: KeyEvent) {
    if @pressed is some(:pointer(_)) or event.ctrl or event.alt or event.meta { return }
    match event.key {
      "ArrowLeft" => move_across(-1)
      "ArrowRight" => move_across(1)
      "ArrowUp" => @down = max(@down - 1, 0)
      "ArrowDown" => @down = min(@down + 1, 100)
      " " => @pressed = :space_bar
      else => return
    }

    event.prevent_default()
    aim()
  }

  // Tab is let go here when it has just brought the focus.
  fn release_key(event: KeyEvent) {
    if @pressed is some(:pointer(_)) or event.key is not " " | "Tab" { return }
    @pressed = none
    aim()
  }

  // A key that's let go after the focus has left is never reported.
  fn stop_aiming() {
    if not @is_aiming { return }
    (@pressed, @is_aiming) = (none, false)
    session.order(:leave)
  }

  <canvas
    role="application"
    tabindex="0"
    class.pannable={@can_pan}
    aria-label="A snowfield in profile, which the sun is carving into blades, pits and pedestals."
    on.mount={session.draw_on(element)}
    on.pointerdown={press(event)}
    on.pointermove={follow(event)}
    on.pointerup={release(event)}
    on.pointercancel={release(event)}
    on.pointerleave={if @pressed is none and not @is_aiming { session.order(:leave) }}
    on.keydown={press_key(event)}
    on.keyup={release_key(event)}
    on.blur={stop_aiming()}
  ></canvas>
  <p class="pan-help">
    <Icon name={icons.chevrons_left}/>
    "Drag here to slide the field"
    <Icon name={icons.chevrons_right}/>
  </p>
  if @is_aiming {
    <div class="aim" style.left="{@across}%" style.top="{@down}%"></div>
    <p class="aim-help">
      "The arrows move the mark, and slide the field at either edge. "
      "Hold the space bar to press there."
    </p>
  }
}
