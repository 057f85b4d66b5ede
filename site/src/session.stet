// The page's state, and the loop that steps the world 60 times a second and draws it.
import browser
import gpu
import graphics
import shading { Camera2d }
import ./draw/picture
import ./framing
import ./hand { Tool }
import ./metronome { Metronome }
import ./notices
import ./readout { Readout }
import ./reloading { Autosave }
import ./shelf
import ./studio { Order, Studio }
import ./timeline { Occasion }
import ./world { World }

pub var has_gpu: Bool? = none
pub var tool = Tool.dust
pub var is_paused = false
pub var is_fast = false
pub var can_go_back = false
pub var can_go_forward = false
pub var brought_back: Occasion? = none
pub var swaps = 0
pub var readout = Readout {}
var screen: HTMLCanvasElement? = none
var orders: List<Order> = []

pub fn draw_on(canvas: HTMLCanvasElement) { @screen = canvas }

// The studio belongs to the loop, so the controls leave orders for it.
pub fn order(next: Order) { @orders.push(next) }

pub fn choose(chosen: Tool) { @tool = chosen }

// A browser may take its GPU away, as after a long sleep, and then have none for a while.
task find_gpu {
  loop {
    @has_gpu = await gpu.start()
    if @has_gpu == true {
      await gpu.lost()
      @has_gpu = none
    }

    await sleep(2s)
  }
}

task start {
  await play(Studio(World.new(1), last_saved: reloading.last_saved()))
}

fn play(take studio: Studio) {
  // The rules are proved of one studio's orders and steps, so it's never swapped for a new one.
  claim never uses World.new
  claim never uses Studio.new

  first_frame = await Window.next_frame()
  var metronome = Metronome(first_frame), autosave = Autosave(first_frame)
  loop {
    frame = await next_frame()
    canvas = @screen else continue
    camera = fit_to_window(canvas)

    // Orders don't wait through a spell in the background, or old work would pass for new.
    obey_orders(edit studio, camera)
    now = frame else {
      reloading.save_now(studio)
      continue
    }

    autosave.save_if_due(studio, now)
    metronome.note_frame(now, studio.brought_back is not none)
    publish(studio)
    if @has_gpu != true { continue }
    take_steps(edit studio, metronome.spend())
    picture.draw(
      studio.world,
      canvas,
      camera,
      studio.panning.pan,
      @tool,
      metronome.animation_time(),
    )
  }
}

// Sizes the canvas, and returns the part of the world that it then shows.
fn fit_to_window(canvas: HTMLCanvasElement) -> Camera2d {
  graphics.resize_to_display(canvas, most_pixels: 2_200_000)
  framing.camera(F32(max(canvas.width, 1)) / F32(max(canvas.height, 1)))
}

fn take_steps(edit studio: Studio, count: Int) {
  announced = studio.world.stacked_too_high
  for _ in 0..count { studio.step() }
  if studio.world.stacked_too_high > announced {
    notices.tell_of_stones(studio.world.stacked_too_high - announced)
  }
}

fn obey_orders(edit studio: Studio, camera: Camera2d) {
  was_using_a_tool = studio.panning.press is :for_tool
  var has_worked = false
  for next in replace(edit @orders, []) {
    if studio.is_work(next, camera) { has_worked = true }
    studio.obey(next, @tool, camera)
    if next is :keep { shelf.keep(studio.sculpture()) }
  }

  if has_worked {
    reloading.note_work()
  } else if was_using_a_tool {
    reloading.note_tool_held_still()
  }
}

// The time of the next frame, or none if the tab is hidden, closed or shown first.
fn next_frame() -> F64? {
  await race(
    () => some(await Window.next_frame()),
    () => {
      await Window.wait_for(["visibilitychange"])
      none
    },
  )
}

fn publish(studio: Studio) {
  if studio.swaps != @swaps { notices.forget_stones() }
  @readout = Readout.of(studio.world)
  (@is_paused, @is_fast) = (studio.is_paused, studio.is_fast)
  (@brought_back, @swaps) = (studio.brought_back, studio.swaps)
  @can_go_back = studio.timeline.can_go_back(studio.world)
  @can_go_forward = studio.timeline.can_go_forward()
}
