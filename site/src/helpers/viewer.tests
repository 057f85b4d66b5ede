// Gives a studio the orders and steps that the page would, with no page. A place is in cells, and
// is measured against the sky, so it stays where it is in the window as the picture moves.
import shading { Camera2d, Vec2, vec2 }
import ../framing
import ../grid { Cell, cell_count }
import ../hand { Tool }
import ../studio { Order, Studio }
import ../world { World }

pub data Viewer { studio: Studio, camera: Camera2d, tool: Tool }

const phone_size = vec2(390, 780)
const phone_camera = framing.camera(phone_size.x / phone_size.y)

// A first visit on an upright phone.
pub fn Viewer.on_a_phone(tool: Tool) -> Viewer {
  Viewer { studio: Studio(World.new(1)), camera: phone_camera, tool }
}

// The place at one of that phone's pixels. A pixel is 230 / 390 of a cell, and the bedrock's line
// is 596.9 pixels down.
pub fn pixel(x: F32, y: F32) -> Vec2 { framing.place_of(phone_camera, vec2(x, y) / phone_size) }

// This window has 512 cells each way, so that a place isn't rounded on its way to the hand.
pub fn Viewer.starting_over(tool: Tool) -> Viewer {
  camera = Camera2d { top_left: vec2(64, -256), size: vec2(512, 512) }
  var viewer = Viewer { studio: Studio(World.new(1)), camera, tool }
  viewer.send(:start_over)
  viewer
}

pub fn middle_of(column: Int, row: Int) -> Vec2 { vec2(F32(column), F32(row)) + 0.5 }

pub fn Viewer.send(edit self, order: Order) { @studio.obey(order, @tool, @camera) }

pub fn Viewer.take_steps(edit self, count: Int) {
  for _ in 0..count { @studio.step() }
}

pub fn Viewer.wait(edit self, time: Duration) { @take_steps(time.ms() * 60 / 1000) }

pub fn Viewer.point(edit self, at: Vec2, is_pressed: Bool = true) {
  @send(:point(framing.uv_of(@camera, at), is_pressed))
}

// A press that's so quick that no time passes, and the pointer is seen only at its ends.
pub fn Viewer.flick(edit self, from: Vec2, to: Vec2) {
  @point(from)
  @point(to)
  @point(to, is_pressed: false)
}

pub fn Viewer.tap(edit self, at: Vec2) { @flick(at, at) }

// A press that moves one cell in each step. Returns the cells that were emptied meanwhile.
pub fn Viewer.drag(edit self, from: Vec2, to: Vec2) -> ignorable List<Cell> {
  before = @studio.world.field.snow
  for k in 0..=grid.whole((to - from).length().round()) {
    @point(from + (to - from).normalize_or_zero() * F32(k))
    @studio.step()
  }

  @point(to, is_pressed: false)
  List
    .filled_by(cell_count, cell => Cell(cell))
    .filter(cell => before.has(cell) and not @studio.world.field.snow.has(cell))
}

pub fn Viewer.press_for_a_step(edit self, at: Vec2) -> ignorable List<Cell> { @drag(at, at) }

// Compares every part of two worlds, even the dice, once the hand has left them.
pub fn is_just_like(world: World, other: World) -> Bool { world.let_go() == other.let_go() }
