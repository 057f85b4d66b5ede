// The world as the viewer works on it: how fast it goes, how far the picture has been panned, and
// the moments that it can go back to. The page changes this only by orders and steps.
import shading { Camera2d, Vec2 }
import ./hand { Tool }
import ./panning { Panning }
import ./saved { Sculpture }
import ./timeline { Occasion, Moment, Timeline }
import ./world { Pace, World }

const fast_pace = 4

// `uv` runs from (0, 0) to (1, 1) across the window, and `pan_by` looks further right by a share of
// its width. The page carries out `keep`, which is an order so that it keeps what the earlier ones
// have left. `open` has a saved world's text. Orders wait in a var, and if a var could hold a
// World, the page would use lists that are copied on write, which makes every step half again as
// slow.
pub type Order =
  | point(uv: Vec2, is_pressed: Bool)
  | leave
  | pan_by(F32)
  | lean(F32)
  | breadth(F32)
  | toggle_pause
  | toggle_speed
  | storm
  | back
  | forward
  | start_over
  | open(Text)
  | keep

// A world that's been `brought_back` holds still until the viewer goes on from it. `swaps` counts
// those worlds.
pub type Studio {
  pub readonly world: World,
  pub readonly panning: Panning = Panning(),
  pub readonly is_paused: Bool = false,
  pub readonly is_fast: Bool = false,
  pub readonly timeline: Timeline,
  pub readonly brought_back: Occasion? = none,
  pub readonly swaps: Int = 0,
  opening: World,
}
  claim if @brought_back is not none { @is_paused and @world.hand.grip is :open }
  claim every pub method { identical(@opening, old @opening) }

// The page opens on the world that was saved last, if there is one.
pub fn Studio.new(take opening: World, last_saved: Sculpture? = none) -> Studio {
  claim if last_saved is some(last) {
    result.is_still_at(last.world.let_go()) and identical(result.panning.pan, last.pan)
  } else {
    identical(result.world, opening) and not result.is_paused
  }

  last = last_saved
    else return Studio { world: opening, timeline: Timeline(:opening, opening), opening }
  var pan = Panning()
  pan.pan_to(last.pan)
  Studio {
    world: last.world.let_go(),
    panning: pan,
    is_paused: true,
    timeline: Timeline(:last_visit, last.world),
    brought_back: :last_visit,
    opening,
  }
}

// What's in view, for saving. It's frozen so that the action which saves it needn't copy it again.
pub fn Studio.sculpture(self) -> Frozen<Sculpture> {
  Frozen.of(Sculpture { world: @world, pan: @panning.pan })
}

// The text of that sculpture, for when there's no time to copy it.
pub fn Studio.text(self) -> Text { saved.write(@world, @panning.pan) }

fn Studio.pace(self) -> Pace {
  if @is_paused { 0 } else if @is_fast { fast_pace } else { 1 }
}

pub fn Studio.step(edit self) {
  // A world that's been brought back holds still. Any other takes one step, and nothing else is
  // done to it, so remembering doesn't change how it's carved.
  claim if old @brought_back is not none { identical(self, old self) }
  claim World.step.calls.size == if old @brought_back is none { 1 } else { 0 }
  claim before World.step(world, _) { identical(world, old @world) }
  claim every World.step(world, _) returned _ { identical(@world, world) }

  if @brought_back is not none { return }
  if @world.is_storm_next(@pace()) { @timeline.remember(:storm, @world) }
  day = @world.day()
  @world.step(@pace())
  if @world.day() > day { @timeline.remember(:dawn, @world) }
}

// Whether an order would use a tool, pan the picture, or change the world or its pace.
pub fn Studio.is_work(self, order: Order, camera: Camera2d) -> Bool {
  claim if order is :point(_, false) | :leave { not result }

  match order {
    :point(uv, is_pressed) => {
      var pan = copy @panning
      pan.follow(uv, is_pressed, camera)
      pan.press is :for_tool or pan.press is :for_panning and pan.pan != @panning.pan
    }
    :pan_by(_) | :lean(_) | :breadth(_) | :toggle_pause | :toggle_speed => true
    :start_over | :open(_) => true
    :storm => @is_paused or not @world.is_snowing()
    :back => @timeline.can_go_back(@world)
    :forward => @timeline.can_go_forward()
    :leave | :keep => false
  }
}

pub fn Studio.obey(edit self, order: Order, tool: Tool, camera: Camera2d) {
  // Panning the picture changes nothing in the world, unless a tool is being pressed meanwhile.
  claim if order is :point(_, _) | :pan_by(_) and @panning.press is not :for_tool {
    @world.is_untouched_since(old @world)
      and @world.hand.grip is :open
      and identical(@timeline, old @timeline)
      and @brought_back == old @brought_back
  }

  claim if order is :keep { identical(self, old self) }

  // Whatever changes the world, its pace or the pan counts as work.
  claim old @is_work(order, camera)
    or @world.is_untouched_since(old @world)
      and (@panning.pan == old @panning.pan or identical(@panning.pan, old @panning.pan))
      and (@is_paused, @is_fast) == old (@is_paused, @is_fast)

  // Only these four swap the world. The rest change it no more than the hand could.
  claim order is :back | :forward | :start_over | :open(_)
    or (identical(@world.field.snow, old @world.field.snow)
        or @world.hand.accounts_for_snow(old @world.field.snow, @world.field.snow))
      and @world.steps == old @world.steps
      and @world.hand.accounts_for(old @world.field, @world.field)

  // Only a press of Melt starts melting, and the world from just before it is the latest moment.
  claim if @world.hand.grip is :melting and old @world.hand.grip is not :melting {
    tool is :melt and @panning.press is :for_tool and @has_just_remembered(old @world)
  }

  claim if order is :point(_, false) | :leave { @world.hand.grip is :open }

  // Back and Forward show just what was remembered, unless there's nowhere to go.
  spec can_go = if order is :back {
    old @timeline.can_go_back(@world)
  } else {
    old @timeline.can_go_forward()
  }

  claim if order is :back | :forward and not can_go { identical(self, old self) }
  claim if order is :back | :forward and can_go {
    @timeline.in_view() is some(moment)
      and @is_still_at(moment.world)
      and identical(@timeline.moments, old @timeline.moments)
      and identical(@panning.pan, old @panning.pan)
  }

  claim if order is :start_over { @has_swapped_for(old self, @opening) }
  claim if order is :open(text) {
    if saved.read(text) is some(sculpture) {
      @has_swapped_for(old self, sculpture.world) and identical(@panning.pan, sculpture.pan)
    } else {
      identical(self, old self)
    }
  }

  match order {
    :point(uv, is_pressed) => {
      @panning.follow(uv, is_pressed, camera)
      @move_hand(tool, camera)
    }
    :pan_by(share) => {
      @panning.pan_by(share, camera)
      @move_hand(tool, camera)
    }
    :leave => {
      @panning.leave()
      @move_hand(tool, camera)
    }
    :lean(lean) => {
      @go_on()
      @world.path.lean = lean
    }
    :breadth(breadth) => {
      @go_on()
      @world.path.breadth = breadth
    }
    :toggle_pause => if @is_paused { @unpause() } else { @is_paused = true }
    :toggle_speed => {
      @unpause()
      @is_fast = not @is_fast
    }
    :storm => {
      @unpause()
      if not @world.is_snowing() { @timeline.remember(:storm, @world) }
      @world.call_storm()
    }
    :back => if @timeline.back(@world) is some(moment) { @bring_back(moment, tool, camera) }
    :forward => if @timeline.forward() is some(moment) { @bring_back(moment, tool, camera) }
    :start_over => {
      @timeline.remember(:start_over, @world)
      @bring_back(Moment { occasion: :opening, world: @opening }, tool, camera)
    }
    :open(text) => {
      sculpture = saved.read(text) else return
      @timeline.remember(:sculpture, @world)
      @panning.pan_to(sculpture.pan)
      @bring_back(Moment { occasion: :kept, world: sculpture.world }, tool, camera)
    }
    :keep => {}
  }
}

// `wanted` is in view and holding still, and any press has ended.
spec fn Studio.is_still_at(self, wanted: World) -> Bool {
  @world.is_untouched_since(wanted)
    and @brought_back is not none
    and @panning.press is :lifted | :ended
}

// The world that `wanted` has replaced is the latest moment.
spec fn Studio.has_swapped_for(self, before: Studio, wanted: World) -> Bool {
  @is_still_at(wanted) and @has_just_remembered(before.world)
}

spec fn Studio.has_just_remembered(self, world: World) -> Bool {
  latest = @timeline.moments[@timeline.moments.size - 1].world
  identical(latest, world.let_go()) or latest.is_same_as(world)
}

fn Studio.move_hand(edit self, tool: Tool, camera: Camera2d) {
  pointer = @panning.pointer(camera)
  if @world.new_grip(pointer, tool) is some(grip) {
    @go_on()
    match grip {
      :pouring => @timeline.remember(:pouring, @world)
      :brushing => @timeline.remember(:brushing, @world)
      :melting => @timeline.remember(:melting, @world)
      :stone(_, _) => @timeline.remember(:stone, @world)
      :noon | :nothing | :open => {}
    }
  }

  @world.point(pointer, tool)
}

fn Studio.bring_back(edit self, take moment: Moment, tool: Tool, camera: Camera2d) {
  Moment { occasion, world } = take moment
  (@world, @brought_back, @is_paused) = (world, occasion, true)
  @swaps += 1
  @panning.end_press()
  @world.point(@panning.pointer(camera), tool)
}

fn Studio.go_on(edit self) {
  @timeline.go_on()
  @brought_back = none
}

fn Studio.unpause(edit self) {
  @go_on()
  @is_paused = false
}
