// The page's state, and the loop that steps the world 60 times a second and draws it.
import browser
import gpu
import graphics
import shading { Camera2d, Vec2 }
import ./draw/picture
import ./framing
import ./hand { Tool }
import ./news
import ./panning { Panning }
import ./readout { Readout }
import ./world { Pace, World }

const step_seconds = 1.0 / 60.0
const fast_pace = 4

// The world belongs to the loop, so the controls leave orders for it. `uv` runs from (0, 0) to
// (1, 1) across the window, and `slide` looks further right by a share of its width.
pub type Order =
  | point(uv: Vec2, is_pressed: Bool)
  | leave
  | slide(F32)
  | lean(F32)
  | breadth(F32)
  | storm

pub var has_gpu: Bool? = none
pub var tool = Tool.dust
pub var is_paused = false
pub var is_fast = false
pub var readout = Readout {}
var screen: HTMLCanvasElement? = none
var orders: List<Order> = []

live pace: Pace = if @is_paused { 0 } else if @is_fast { fast_pace } else { 1 }

pub fn draw_on(canvas: HTMLCanvasElement) { @screen = canvas }

pub fn order(next: Order) { @orders.push(next) }

pub fn choose(chosen: Tool) { @tool = chosen }

pub fn toggle_pause() { @is_paused = not @is_paused }

pub fn toggle_speed() { (@is_fast, @is_paused) = (not @is_fast, false) }

pub fn call_storm() {
  order(:storm)
  @is_paused = false
}

// A browser may take its GPU away, as after a long sleep, and then have none for a while.
task find_gpu {
  loop {
    @has_gpu = await gpu.start()
    if @has_gpu == true {
      await gpu.lost()
      @has_gpu = none
    }

    await sleep(2s)
  }
}

task play {
  // The rules are proved of one world's steps, so it's never swapped for a new one.
  claim World.new.calls.size <= 1

  var world = World.new(1), pan = Panning()
  var last_frame = await Window.next_frame(), unspent = step_seconds / 4.0
  loop {
    now = await Window.next_frame()

    // Steps are all the same length. A hidden tab gets no frames, so the gap is limited.
    unspent = min(unspent + (now - last_frame) / 1000.0, 4.25 * step_seconds)
    last_frame = now
    canvas = @screen else continue
    graphics.resize_to_display(canvas, most_pixels: 2_200_000)
    camera = framing.camera(F32(max(canvas.width, 1)) / F32(max(canvas.height, 1)))
    for next in replace(edit @orders, []) { obey(edit world, edit pan, next, @tool, camera) }
    @readout = Readout.of(world)
    if @has_gpu != true { continue }

    announced = world.stacked_too_high
    while unspent >= step_seconds {
      world.step(@pace)
      unspent -= step_seconds
    }

    if world.stacked_too_high > announced {
      news.tell_of_stones(world.stacked_too_high - announced)
    }

    // The time starts again each hour, since shaders can't count finely for longer.
    picture.draw(world, canvas, camera, pan.offset, @tool, F32((now / 1000.0).floor_mod(3600)))
  }
}

fn obey(edit world: World, edit pan: Panning, next: Order, held: Tool, camera: Camera2d) {
  // Sliding the picture changes nothing in the world, unless a tool is being pressed meanwhile.
  claim if next is :point(_, _) | :slide(_) and pan.press is not :for_tool {
    world.is_untouched_since(old world) and world.hand.grip is :open
  }

  match next {
    :point(uv, is_pressed) => {
      pan.follow(uv, is_pressed, camera)
      world.point(pan.pointer(camera), held)
    }
    :slide(share) => {
      pan.slide(share, camera)
      world.point(pan.pointer(camera), held)
    }
    :leave => {
      pan.leave()
      world.point(none, held)
    }
    :storm => world.call_storm()
    :lean(lean) => world.path.lean = lean
    :breadth(breadth) => world.path.breadth = breadth
  }
}
