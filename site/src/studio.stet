// The world as the viewer works on it: how fast it goes, how far the picture has been panned, and
// the moments that it can go back to. The page changes this only by orders and steps.
import shading { Camera2d, Vec2 }
import ./hand { Tool }
import ./panning { Panning }
import ./saved { Sculpture }
import ./sun { SunPath }
import ./timeline { Occasion, Moment, Timeline }
import ./world { Pace, World }

const fast_pace = 4

// What the viewer asks for. Orders wait in one of the page's vars, so none may hold a World: the
// page would then use lists that are copied on write, which makes every step half again as slow.
pub type Order =
  // `uv` runs from (0, 0) to (1, 1) across the window.
  | point(uv: Vec2, is_pressed: Bool)
  | leave
  // Looks further to the right, by this share of the window's width.
  | pan_by(share: F32)
  | lean(F32)
  | breadth(F32)
  | toggle_pause
  | toggle_speed
  | storm
  | back
  | forward
  | start_over
  | open(saved_text: Text)
  // The page carries this out. It's an order so that it keeps what the earlier ones have left.
  | keep

// A world that's been `brought_back` holds still until the viewer goes on from it. `swaps` counts
// those worlds.
pub type Studio {
  pub readonly world: World,
  pub readonly panning: Panning = Panning(),
  pub readonly is_paused: Bool = false,
  pub readonly is_fast: Bool = false,
  pub readonly timeline: Timeline,
  pub readonly brought_back: Occasion? = none,
  pub readonly swaps: Int = 0,
  opening: World,
}
  claim if @brought_back is not none { @is_paused and @world.hand.grip is :open }
  claim every pub method { identical(@opening, old @opening) }

// The page opens on the world that was saved last, if there is one.
pub fn Studio.new(take opening: World, last_saved: Sculpture? = none) -> Studio {
  claim if last_saved is some(last) {
    result.is_still_at(last.world.let_go()) and identical(result.panning.pan, last.pan)
  } else {
    identical(result.world, opening) and not result.is_paused
  }

  last = last_saved
    else return Studio { world: opening, timeline: Timeline(:opening, opening), opening }
  var pan = Panning()
  pan.pan_to(last.pan)
  Studio {
    world: last.world.let_go(),
    panning: pan,
    is_paused: true,
    timeline: Timeline(:last_visit, last.world),
    brought_back: :last_visit,
    opening,
  }
}

// What's in view, for saving. It's frozen so that the action which saves it needn't copy it again.
pub fn Studio.sculpture(self) -> Frozen<Sculpture> {
  Frozen.of(Sculpture { world: @world, pan: @panning.pan })
}

// The text of that sculpture, for when there's no time to copy it.
pub fn Studio.text(self) -> Text { saved.write(@world, @panning.pan) }

fn Studio.pace(self) -> Pace {
  if @is_paused { 0 } else if @is_fast { fast_pace } else { 1 }
}

pub fn Studio.step(edit self) {
  // A world that's been brought back holds still. Any other takes one step, and nothing else is
  // done to it, so remembering doesn't change how it's carved.
  claim if old @brought_back is not none { identical(self, old self) }
  claim World.step.calls.size == if old @brought_back is none { 1 } else { 0 }
  claim before World.step(world, _) { identical(world, old @world) }
  claim every World.step(world, _) returned _ { identical(@world, world) }

  if @brought_back is not none { return }
  if @world.is_storm_next(@pace()) { @timeline.remember(:storm, @world) }
  day = @world.day()
  @world.step(@pace())
  if @world.day() > day { @timeline.remember(:dawn, @world) }
}

// Whether an order would use a tool, pan the picture, or change the world or its pace.
pub fn Studio.is_work(self, order: Order, camera: Camera2d) -> Bool {
  claim if order is :point(_, false) | :leave { not result }

  match order {
    :point(uv, is_pressed) => {
      var next = copy @panning
      next.follow(uv, is_pressed, camera)
      next.press is :for_tool or next.press is :for_panning and next.pan != @panning.pan
    }
    :pan_by(_) | :lean(_) | :breadth(_) | :toggle_pause | :toggle_speed => true
    :start_over | :open(_) => true
    :storm => @is_paused or not @world.is_snowing()
    :back => @timeline.can_go_back(@world)
    :forward => @timeline.can_go_forward()
    :leave | :keep => false
  }
}

// The claims here hold of every order. A rule about particular ones is a lemma, further down,
// beside the method that carries them out.
pub fn Studio.obey(edit self, order: Order, tool: Tool, camera: Camera2d) {
  // Whatever changes the world, its pace or the pan counts as work.
  claim old @is_work(order, camera)
    or @world.is_untouched_since(old @world)
      and (@panning.pan == old @panning.pan or identical(@panning.pan, old @panning.pan))
      and (@is_paused, @is_fast) == old (@is_paused, @is_fast)

  // Only these four swap the world. The rest change it no more than the hand could.
  claim order is :back | :forward | :start_over | :open(_)
    or (identical(@world.field.snow, old @world.field.snow)
        or @world.hand.accounts_for_snow(old @world.field.snow, @world.field.snow))
      and @world.steps == old @world.steps
      and @world.hand.accounts_for(old @world.field, @world.field)

  // Only a press of Melt starts melting, and the world from just before it is the latest moment.
  claim if @world.hand.grip is :melting and old @world.hand.grip is not :melting {
    tool is :melt and @panning.press is :for_tool and @has_just_remembered(old @world)
  }

  match order {
    :point(uv, is_pressed) => @point(uv, is_pressed, tool, camera)
    :leave => @leave(tool, camera)
    :pan_by(share) => @pan_by(share, tool, camera)
    :lean(lean) => @set_path(SunPath { ..@world.path, lean })
    :breadth(breadth) => @set_path(SunPath { ..@world.path, breadth })
    :toggle_pause => @toggle_pause()
    :toggle_speed => @toggle_speed()
    :storm => @call_storm()
    :back => @go_back(tool, camera)
    :forward => @go_forward(tool, camera)
    :start_over => @start_over(tool, camera)
    :open(text) => @open(text, tool, camera)
    :keep => {}
  }
}

// A lemma can't change a studio, so it asks for the one that an order would leave.
fn Studio.after(take self, order: Order, tool: Tool, camera: Camera2d) -> Studio {
  @obey(order, tool, camera)
  self
}

pub proof fn keeping_changes_nothing(before: Studio, tool: Tool, camera: Camera2d) {
  claim identical(before.after(:keep, tool, camera), before)
}

fn Studio.point(edit self, uv: Vec2, is_pressed: Bool, tool: Tool, camera: Camera2d) {
  @panning.follow(uv, is_pressed, camera)
  @move_hand(tool, camera)
}

fn Studio.leave(edit self, tool: Tool, camera: Camera2d) {
  @panning.leave()
  @move_hand(tool, camera)
}

pub proof fn letting_go_opens_the_hand(before: Studio, order: Order, tool: Tool, camera: Camera2d) {
  require order is :point(_, false) | :leave

  claim before.after(order, tool, camera).world.hand.grip is :open
}

fn Studio.pan_by(edit self, share: F32, tool: Tool, camera: Camera2d) {
  @panning.pan_by(share, camera)
  @move_hand(tool, camera)
}

// The exception is a tool that's being pressed meanwhile.
pub proof fn panning_changes_no_world(before: Studio, order: Order, tool: Tool, camera: Camera2d) {
  require order is :point(_, _) | :pan_by(_)

  spec now = before.after(order, tool, camera)
  claim if now.panning.press is not :for_tool {
    now.world.is_untouched_since(before.world)
      and now.world.hand.grip is :open
      and identical(now.timeline, before.timeline)
      and now.brought_back == before.brought_back
  }
}

fn Studio.move_hand(edit self, tool: Tool, camera: Camera2d) {
  pointer = @panning.pointer(camera)
  if @world.new_grip(pointer, tool) is some(grip) {
    @go_on()
    match grip {
      :pouring => @timeline.remember(:pouring, @world)
      :brushing => @timeline.remember(:brushing, @world)
      :melting => @timeline.remember(:melting, @world)
      :stone(_, _) => @timeline.remember(:stone, @world)
      :noon | :nothing | :open => {}
    }
  }

  @world.point(pointer, tool)
}

fn Studio.set_path(edit self, path: SunPath) {
  @go_on()
  @world.path = path
}

fn Studio.toggle_pause(edit self) {
  if @is_paused { @unpause() } else { @is_paused = true }
}

fn Studio.toggle_speed(edit self) {
  @unpause()
  @is_fast = not @is_fast
}

fn Studio.call_storm(edit self) {
  @unpause()
  if not @world.is_snowing() { @timeline.remember(:storm, @world) }
  @world.call_storm()
}

fn Studio.unpause(edit self) {
  @go_on()
  @is_paused = false
}

fn Studio.go_on(edit self) {
  @timeline.go_on()
  @brought_back = none
}

fn Studio.go_back(edit self, tool: Tool, camera: Camera2d) {
  if @timeline.back(@world) is some(moment) { @bring_back(moment, tool, camera) }
}

fn Studio.go_forward(edit self, tool: Tool, camera: Camera2d) {
  if @timeline.forward() is some(moment) { @bring_back(moment, tool, camera) }
}

// With nowhere to go, they change nothing.
pub proof fn back_and_forward_show_just_what_was_remembered(
  before: Studio,
  order: Order,
  tool: Tool,
  camera: Camera2d,
) {
  require order is :back | :forward

  spec now = before.after(order, tool, camera)
  spec can_go = if order is :back {
    before.timeline.can_go_back(before.world)
  } else {
    before.timeline.can_go_forward()
  }

  claim if not can_go { identical(now, before) }
  claim if can_go {
    now.timeline.in_view() is some(moment)
      and now.is_still_at(moment.world)
      and identical(now.timeline.moments, before.timeline.moments)
      and identical(now.panning.pan, before.panning.pan)
  }
}

fn Studio.start_over(edit self, tool: Tool, camera: Camera2d) {
  @timeline.remember(:start_over, @world)
  @bring_back(Moment { occasion: :opening, world: @opening }, tool, camera)
}

pub proof fn starting_over_shows_the_opening(before: Studio, tool: Tool, camera: Camera2d) {
  claim before.after(:start_over, tool, camera).has_swapped_for(before, before.opening)
}

fn Studio.open(edit self, text: Str, tool: Tool, camera: Camera2d) {
  sculpture = saved.read(text) else return
  @timeline.remember(:sculpture, @world)
  @panning.pan_to(sculpture.pan)
  @bring_back(Moment { occasion: :kept, world: sculpture.world }, tool, camera)
}

// A damaged one changes nothing.
pub proof fn opening_shows_the_sculpture(before: Studio, text: Text, tool: Tool, camera: Camera2d) {
  spec now = before.after(:open(text), tool, camera)
  claim if saved.read(text) is some(sculpture) {
    now.has_swapped_for(before, sculpture.world) and identical(now.panning.pan, sculpture.pan)
  } else {
    identical(now, before)
  }
}

fn Studio.bring_back(edit self, take moment: Moment, tool: Tool, camera: Camera2d) {
  Moment { occasion, world } = take moment
  (@world, @brought_back, @is_paused) = (world, occasion, true)
  @swaps += 1
  @panning.end_press()
  @world.point(@panning.pointer(camera), tool)
}

// `wanted` is in view and holding still, and any press has ended.
spec fn Studio.is_still_at(self, wanted: World) -> Bool {
  @world.is_untouched_since(wanted)
    and @brought_back is not none
    and @panning.press is :lifted | :ended
}

// The world that `wanted` has replaced is the latest moment.
spec fn Studio.has_swapped_for(self, before: Studio, wanted: World) -> Bool {
  @is_still_at(wanted) and @has_just_remembered(before.world)
}

spec fn Studio.has_just_remembered(self, world: World) -> Bool {
  latest = @timeline.moments[@timeline.moments.size - 1].world
  identical(latest, world.let_go()) or latest.is_same_as(world)
}
