// The page's state, and the loop that steps the world 60 times a second and draws it.
import browser
import gpu
import graphics
import shading { Camera2d }
import ./draw/picture
import ./framing
import ./hand { Tool }
import ./news
import ./readout { Readout }
import ./reloading
import ./shelf
import ./studio { Order, Studio }
import ./timeline { Occasion }
import ./world { World }

const step_seconds = 1.0 / 60.0
const milliseconds_between_saves = 5000.0

pub var has_gpu: Bool? = none
pub var tool = Tool.dust
pub var is_paused = false
pub var is_fast = false
pub var can_go_back = false
pub var can_go_forward = false
pub var brought_back: Occasion? = none
pub var swaps = 0
pub var readout = Readout {}
var screen: HTMLCanvasElement? = none
var orders: List<Order> = []

pub fn draw_on(canvas: HTMLCanvasElement) { @screen = canvas }

// The studio belongs to the loop, so the controls leave orders for it.
pub fn order(next: Order) { @orders.push(next) }

pub fn choose(chosen: Tool) { @tool = chosen }

// A browser may take its GPU away, as after a long sleep, and then have none for a while.
task find_gpu {
  loop {
    @has_gpu = await gpu.start()
    if @has_gpu == true {
      await gpu.lost()
      @has_gpu = none
    }

    await sleep(2s)
  }
}

task start {
  await play(Studio(World.new(1), last_saved: reloading.last_saved()))
}

fn play(take studio: Studio) {
  // The rules are proved of one studio's orders and steps, so it's never swapped for a new one.
  claim never uses World.new
  claim never uses Studio.new

  var last_frame = await Window.next_frame(), unspent = step_seconds / 4.0

  // The clouds, flakes and ripples go by this, which stops while the world holds still.
  var milliseconds = last_frame, last_save = last_frame
  loop {
    frame = await next_frame()
    canvas = @screen else continue
    graphics.resize_to_display(canvas, most_pixels: 2_200_000)
    camera = framing.camera(F32(max(canvas.width, 1)) / F32(max(canvas.height, 1)))

    // Orders don't wait through a spell in the background, or old work would pass for new.
    obey_orders(edit studio, camera)
    now = frame else {
      reloading.save_now(studio)
      continue
    }

    if now - last_save >= milliseconds_between_saves {
      reloading.save_soon(studio.sculpture())
      last_save = now
    }

    // Steps are all the same length. A hidden tab gets no frames, so the gap is limited.
    unspent = min(unspent + (now - last_frame) / 1000.0, 4.25 * step_seconds)
    if studio.brought_back is none { milliseconds += now - last_frame }
    last_frame = now
    publish(studio)
    if @has_gpu != true { continue }

    announced = studio.world.stacked_too_high
    while unspent >= step_seconds {
      studio.step()
      unspent -= step_seconds
    }

    if studio.world.stacked_too_high > announced {
      news.tell_of_stones(studio.world.stacked_too_high - announced)
    }

    // The time starts again each hour, since shaders can't count finely for longer.
    time = F32((milliseconds / 1000.0).floor_mod(3600))
    picture.draw(studio.world, canvas, camera, studio.panning.pan, @tool, time)
  }
}

fn obey_orders(edit studio: Studio, camera: Camera2d) {
  // A tool that's held still goes on working, but doesn't outrank later work in another tab.
  var has_worked = studio.panning.press is :for_tool and reloading.may_save()
  for next in replace(edit @orders, []) {
    if studio.is_work(next, camera) { has_worked = true }
    studio.obey(next, @tool, camera)
    if next is :keep { shelf.keep(studio.sculpture()) }
  }

  if has_worked { reloading.note_work() }
}

// The time of the next frame, or none if the tab is hidden, closed or shown first.
fn next_frame() -> F64? {
  await race(
    () => some(await Window.next_frame()),
    () => {
      await Window.wait_for(["visibilitychange"])
      none
    },
  )
}

fn publish(studio: Studio) {
  if studio.swaps != @swaps { news.forget_stones() }
  @readout = Readout.of(studio.world)
  (@is_paused, @is_fast) = (studio.is_paused, studio.is_fast)
  (@brought_back, @swaps) = (studio.brought_back, studio.swaps)
  @can_go_back = studio.timeline.can_go_back(studio.world)
  @can_go_forward = studio.timeline.can_go_forward()
}
