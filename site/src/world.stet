// The snowfield through its days. Nothing here uses the GPU, so it outlasts the loss of one.
import ./carving
import ./dice { Dice }
import ./displacing
import ./field { Field }
import ./flying
import ./grid { cell_count }
import ./hand { Grip, Hand, Pointer, Tool }
import ./opening
import ./sliding
import ./snow
import ./stones
import ./storm { Storm }
import ./sun { Sun, SunPath }
import ./toppling
import ./traces { Traces }

// The page takes 60 steps a second, so a day lasts 24 seconds.
pub const steps_per_day = 1440

// A storm comes by itself once there's this little snow left.
const least_snow = snow.supply / 8

// How fast the sun moves and carves. Dust and stones always move at their own speed.
pub type Pace = Int where 0 <= it <= 8

// `stacked_too_high` counts the times that a stone has gone back to the pile by itself.
pub type World {
  pub readonly field: Field,
  pub path: SunPath = sun.usual_path,
  pub readonly steps: Int = steps_per_day / 6,
  pub readonly traces: Traces = Traces(),
  pub readonly hand: Hand = Hand(),
  pub readonly stacked_too_high: Int = 0,
  pub readonly storm: Storm? = none,
  pub readonly dice: Dice,
}
  // Only time and the hand change the snow. Other modules can't write the field, except by these
  // methods.
  claim every pub method except [step, point] { identical(@field.snow, old @field.snow) }

pub fn World.new(seed: u32) -> World {
  var dice = Dice(seed)
  field = opening.old_snow(seed, edit dice)
  World { field, dice }
}

pub fn World.restore(
  take field: Field,
  path: SunPath,
  steps: Int,
  take storm: Storm?,
  dice: Dice,
) -> World {
  World { field, path, steps, storm, dice }
}

pub fn World.day(self) -> Int { @steps / steps_per_day + 1 }

fn World.hour(self) -> F32 { F32(@steps % steps_per_day) / F32(steps_per_day) }

pub fn World.sun(self) -> Sun { @path.sun_at(@hour()) }

// How thick the storm cloud is, from 0 to 1.
pub fn World.overcast(self) -> F32 {
  claim 0 <= result <= 1

  @storm?.overcast() else 0
}

pub fn World.is_snowing(self) -> Bool { @storm is not none }

pub fn World.call_storm(edit self) {
  if @storm is none { @storm = Storm(u32.wrap(@steps)) }
}

// A storm is blowing, or less than an eighth of the snow is left.
spec fn World.is_storm_due(self) -> Bool {
  @is_snowing() or @field.snow.cells.sum() * 8 < snow.supply
}

fn World.is_worn_out(self) -> Bool {
  snow.supply - @field.snow.water - @field.snow.vapor < least_snow
}

// Whether the next step will start a storm that nobody called.
pub fn World.is_storm_next(self, pace: Pace) -> Bool {
  pace > 0 and not @is_snowing() and @is_worn_out()
}

fn World.follow_weather(edit self) {
  claim snow.is_topped_up(old @field.snow, @field.snow)
  claim old @is_storm_due() or identical(self, old self)

  if @is_worn_out() { @call_storm() }
  if edit @storm is some(storm) {
    storm.step(edit @field)
    if storm.is_over() { @storm = none }
  }
}

// Nothing but the hand has changed, not even the dice.
pub spec fn World.is_untouched_since(self, before: World) -> Bool {
  identical(self, World { ..before, hand: @hand })
}

// Whether a viewer would call these one world. The dice go on rolling while the sun is paused, so
// they don't count, and nor do the hand, the traces and the count of notices.
pub fn World.is_same_as(self, other: World) -> Bool {
  claim result == (@as_seen() == other.as_seen())

  @steps == other.steps and @path == other.path and @storm == other.storm and @field == other.field
}

// This names only what doesn't count, so a part that's added to a world has to be compared too.
spec fn World.as_seen(self) -> World {
  World { ..self, dice: Dice(0), hand: Hand(), traces: Traces(), stacked_too_high: 0 }
}

// The world as it's remembered, with no hand in it and no traces in the air.
pub fn World.let_go(self) -> World { World { ..self, hand: Hand(), traces: Traces() } }

// What the hand would take hold of, if this were the start of a press.
pub fn World.new_grip(self, pointer: Pointer?, tool: Tool) -> Grip? {
  if @hand.grip is not :open or pointer?.is_pressed != true { return none }
  hand.take_hold(try pointer, tool, @field, @path)
}

// The pointer is none when it's off the picture. A press acts at once, so that a quick tap counts.
pub fn World.point(edit self, pointer: Pointer?, tool: Tool) {
  // Pointing never brings a storm, and only the hand's grip moves dust or stones in or out.
  claim @is_snowing() == old @is_snowing()
  claim @hand.accounts_for(old @field, @field)
  claim pointer?.is_pressed == true or @is_untouched_since(old self)

  // Snow melts only under a press that began with Melt, and only until that's let go.
  claim @hand.accounts_for_snow(old @field.snow, @field.snow)
  claim if @hand.grip is :melting {
    pointer?.is_pressed == true
      and (old @hand.grip is :melting or old @hand.grip is :open and tool is :melt)
  }

  was_open = @hand.grip is :open
  @hand.follow(pointer, tool, @field, @path)
  if was_open or @hand.grip is not :pouring { @hand.act(edit @field, edit @path, edit @dice) }
}

pub fn World.step(edit self, pace: Pace) {
  spec was = old @field.snow
  spec is_stormy = pace > 0 and old @is_storm_due()

  // The sun shines once, from where it is. Until then only a storm changes the snow, by adding to
  // it, and after that only Melt does.
  claim carving.shine.calls.size == 1
  claim before carving.shine(field) {
    if is_stormy { snow.is_topped_up(was, field.snow) } else { identical(field.snow, was) }
  }

  claim every carving.shine(field, sun) returned _ {
    identical(sun, (old @path).sun_at(@hour())) and @hand.accounts_for_snow(field.snow, @field.snow)
  }

  // So but for what Melt takes, no snow is lost at night or while the sun is stopped, and a step
  // never takes more than its sunshine pays for. None comes back in fair weather.
  claim identical(@hand, old @hand)
  claim if pace == 0 { @hand.accounts_for_snow(was, @field.snow) }
  claim every carving.shine(field, sun) returned _ {
    (if sun.height <= 0 { snow.is_topped_up(was, field.snow) })
      and field.snow.latent_heat() <= was.latent_heat() + pace * carving.full_sunshine
  }

  claim is_stormy or every cell in 0..cell_count { @field.snow.cells[cell] <= was.cells[cell] }
  claim if @is_snowing() { old @is_storm_due() }

  claim @hand.accounts_for(old @field, @field)

  // No stone leaves the field unannounced, except under the brush, and there's no false alarm.
  claim if stones.is_one_gone(old @field.stones, @field.stones) {
    @hand.grip is :brushing or @stacked_too_high > old @stacked_too_high
  } else {
    @stacked_too_high == old @stacked_too_high
  }

  @steps += pace
  if pace > 0 { @follow_weather() }
  journeys = carving.shine(edit @field, @sun(), edit @dice, haste: haste_at(pace, @overcast()))
  @traces.step(@field, journeys, @sun().power() * (1 - @overcast()))
  @hand.act(edit @field, edit @path, edit @dice)
  flying.step(edit @field, @hand.held_stone(), edit @dice)
  sliding.step(edit @field, edit @dice)
  @stacked_too_high += toppling.step(edit @field, @hand.held_stone(), edit @dice)
  displacing.step(edit @field, @hand.held_stone())
}

// Storm cloud holds back some of a step's sunshine.
fn haste_at(pace: Pace, overcast: F32) -> F32 {
  claim if 0 <= overcast <= 1 { 0 <= result <= F32(pace) and (pace > 0 or result == 0) }

  F32(pace) * (1 - overcast)
}
