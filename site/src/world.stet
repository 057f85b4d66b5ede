// The snowfield through its days. Nothing here uses the GPU, so it outlasts the loss of one.
import ./carving
import ./dice { Dice }
import ./field { Field }
import ./hand { Hand, Pointer, Tool }
import ./opening
import ./sliding
import ./snow
import ./storm { Storm }
import ./sun { Sun, SunPath }
import ./toppling
import ./traces { Traces }

// The page takes 60 steps a second, so a day lasts 24 seconds.
pub const steps_per_day = 1440

// A storm comes by itself once there's this little snow left.
const least_snow = snow.supply / 8

// How fast the sun moves and carves. Dust and stones always move at their own speed.
pub type Pace = Int where 0 <= it <= 8

pub type World {
  pub readonly field: Field,
  pub path: SunPath = sun.usual_path,
  pub readonly steps: Int = steps_per_day / 6,
  pub readonly traces: Traces = Traces(),
  pub readonly hand: Hand = Hand(),
  storm: Storm? = none,
  dice: Dice,
}

pub fn World.new(seed: u32) -> World {
  var dice = Dice(seed)
  field = opening.old_snow(seed, edit dice)
  World { field, dice }
}

pub fn World.day(self) -> Int { @steps / steps_per_day + 1 }

pub fn World.sun(self) -> Sun {
  @path.sun_at(F32(@steps % steps_per_day) / F32(steps_per_day))
}

// How thick the storm cloud is, from 0 to 1.
pub fn World.overcast(self) -> F32 { @storm?.overcast() else 0 }

pub fn World.is_snowing(self) -> Bool { @storm is not none }

pub fn World.call_storm(edit self) {
  if @storm is none { @storm = Storm(u32.wrap(@steps)) }
}

fn World.follow_weather(edit self) {
  if snow.supply - @field.snow.water - @field.snow.vapor < least_snow { @call_storm() }
  if edit @storm is some(storm) {
    storm.step(edit @field)
    if storm.is_over() { @storm = none }
  }
}

// The pointer is none when it's off the picture. A press acts at once, so that a quick tap counts.
pub fn World.point(edit self, pointer: Pointer?, tool: Tool) {
  was_open = @hand.grip is :open
  @hand.follow(pointer, tool, @field, @path)
  if was_open or @hand.grip is not :pouring { @hand.work(edit @field, edit @path, edit @dice) }
}

pub fn World.step(edit self, pace: Pace) {
  @steps += pace
  if pace > 0 { @follow_weather() }
  journeys = carving.shine(edit @field, @sun(), edit @dice, haste: F32(pace) * (1 - @overcast()))
  @traces.step(@field, journeys, @sun().power() * (1 - @overcast()))
  @hand.work(edit @field, edit @path, edit @dice)
  sliding.step(edit @field, edit @dice)
  toppling.step(edit @field, @hand.held_stone(), edit @dice)
}
