// The snowfield through its days. Nothing here uses the GPU, so it goes on if that's lost.
import ./carving
import ./dice { Dice }
import ./field { Field }
import ./hand { Hand, Pointer, Tool }
import ./light { Journey }
import ./opening
import ./sliding
import ./sun { Sun, SunPath }
import ./toppling

// The page takes 60 steps a second, so a day lasts 24 seconds.
pub const steps_per_day = 1440

// How fast the sun moves and carves. Dust and stones always move at their own speed.
pub type Pace = Int where 0 <= it <= 8

// `journeys` are the latest step's sunbeams.
pub type World {
  pub readonly field: Field,
  pub path: SunPath = sun.usual_path,
  pub readonly steps: Int = steps_per_day / 6,
  pub readonly journeys: List<Journey> = [],
  pub readonly hand: Hand = Hand(),
  dice: Dice,
}

pub fn World.new(seed: u32) -> World {
  var dice = Dice(seed)
  field = opening.old_snow(seed, edit dice)
  World { field, dice }
}

pub fn World.day(self) -> Int { @steps / steps_per_day + 1 }

pub fn World.sun(self) -> Sun {
  @path.sun_at(F32(@steps % steps_per_day) / F32(steps_per_day))
}

// The pointer is none when it's off the picture. A press acts at once, so that a quick tap counts.
pub fn World.point(edit self, pointer: Pointer?, tool: Tool) {
  was_open = @hand.grip is :open
  @hand.follow(pointer, tool, @field, @path)
  if was_open or @hand.grip is not :pouring { @hand.work(edit @field, edit @path, edit @dice) }
}

pub fn World.step(edit self, pace: Pace) {
  @steps += pace
  @journeys = carving.shine(edit @field, @sun(), edit @dice, haste: F32(pace))
  @hand.work(edit @field, edit @path, edit @dice)
  sliding.step(edit @field, edit @dice)
  toppling.step(edit @field, @hand.held_stone(), edit @dice)
}
