// The moments that Back and Forward go through.
import ./world { World }

const most_moments = 50

// How a world came to be remembered, in the words that follow its day.
pub table Occasion | words: Str {
  opening          | "the opening field"
  last_visit       | "from your last visit"
  dawn             | "dawn"
  storm            | "before the storm"
  pouring          | "before pouring dust"
  brushing         | "before brushing"
  melting          | "before melting"
  stone            | "before moving a stone"
  sculpture        | "before opening a sculpture"
  start_over       | "before starting over"
  left             | "as you left it"
  kept             | "from the shelf"
}

// This hides the prelude's Moment, which is a time on a clock.
pub data Moment { occasion: Occasion, world: World }

// The oldest moment is first. While the viewer is looking back, `shown` is the place of the one in
// view, and the place after the last moment is the world that they `left`.
pub type Timeline {
  pub readonly moments: List<Moment>,
  pub readonly left: World? = none,
  pub readonly shown: Size? = none,
}
  claim 1 <= @moments.size <= 50
  // None is listed twice.
  claim every k in 1..@moments.size { not @moments[k - 1].world.is_same_as(@moments[k].world) }
  claim if @shown is some(place) {
    place < @moments.size or place == @moments.size and @left is not none
  } else {
    @left is none
  }

pub fn Timeline.new(occasion: Occasion, world: World) -> Timeline {
  Timeline { moments: [Moment { occasion, world: world.let_go() }] }
}

// The moments up to the one in view.
spec fn Timeline.so_far(self) -> [Moment] {
  if @shown is some(place) and place < @moments.size { @moments[..place + 1] } else { @moments }
}

// Drops whatever comes after the moment in view.
pub fn Timeline.go_on(edit self) {
  claim @shown is none and identical(@moments, old @so_far())

  if @shown is some(place) { @moments.truncate(min(place + 1, @moments.size)) }
  (@shown, @left) = (none, none)
}

pub fn Timeline.remember(edit self, occasion: Occasion, world: World) {
  spec was = old @so_far()
  spec is_new = not was[was.size - 1].world.is_same_as(world)
  spec forgotten = if is_new and was.size == 50 { 1 } else { 0 }

  // A new world is added, whole. No earlier one changes, and only the oldest of fifty is forgotten.
  claim @shown is none and @moments.size == was.size - forgotten + (if is_new { 1 } else { 0 })
  claim if is_new { identical(@moments[@moments.size - 1].world, world.let_go()) }
  claim every k in forgotten..was.size { identical(@moments[k - forgotten].world, was[k].world) }

  @go_on()
  edit latest = @moments[@moments.size - 1]
  if latest.world.is_same_as(world) {
    // A dawn stays a dawn, but a moment that's named for what came next has a new sequel.
    if latest.occasion is not :opening | :last_visit | :dawn { latest.occasion = occasion }
    return
  }

  if @moments.size == most_moments { _ = @moments.remove(0) }
  @moments.push(Moment { occasion, world: world.let_go() })
}

// The world in view takes the place of the latest moment if nothing has changed since then.
fn Timeline.place_of(self, in_view: World) -> Size {
  latest = @moments.size - 1
  @shown else if @moments[latest].world.is_same_as(in_view) { latest } else { latest + 1 }
}

pub fn Timeline.can_go_back(self, in_view: World) -> Bool {
  @shown is none and @moments.size > 1 or @place_of(in_view) > 0
}

pub fn Timeline.can_go_forward(self) -> Bool {
  @shown is some(place) and place + 1 < @moments.size + (if @left is none { 0 } else { 1 })
}

pub fn Timeline.back(edit self, in_view: World) -> Moment? {
  claim identical(@moments, old @moments) and (result is none) == not old @can_go_back(in_view)
  claim if result is none { identical(self, old self) } else { identical(result, @in_view()) }
  claim if result is not none { @shown == old @place_of(in_view) - 1 and @can_go_forward() }

  // The world that the viewer leaves is waiting at the far end.
  claim if old @shown is not none {
    identical(@left, old @left)
  } else {
    identical(@left, some(in_view.let_go()))
      or @left is none and @moments[@moments.size - 1].world.is_same_as(in_view)
  }

  place = @place_of(in_view)
  if place == 0 { return none }
  if @shown is none and place == @moments.size { @left = in_view.let_go() }
  @shown = place - 1
  @in_view()
}

pub fn Timeline.forward(edit self) -> Moment? {
  claim identical(self, Timeline { ..old self, shown: @shown })
  claim (result is none) == not old @can_go_forward()
  claim if result is none { identical(self, old self) } else { identical(result, @in_view()) }
  claim if result is not none and old @shown is some(place) { @shown == place + 1 }

  if not @can_go_forward() { return none }
  @shown = try @shown + 1
  @in_view()
}

// What the viewer is looking back at, if anything.
pub fn Timeline.in_view(self) -> Moment? {
  place = try @shown
  if place < @moments.size { @moments[place] } else { Moment { occasion: :left, world: try @left } }
}
