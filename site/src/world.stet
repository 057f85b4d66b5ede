// The snowfield through its days. Nothing here uses the GPU, so it goes on if that's lost.
import ./carving
import ./dice { Dice }
import ./field { Field }
import ./light { Journey }
import ./opening
import ./sliding
import ./sun { Sun, SunPath }
import ./toppling

// The page takes 60 steps a second, so a day lasts 24 seconds.
pub const steps_per_day = 1440

// `journeys` are the latest step's sunbeams.
pub type World {
  pub readonly field: Field,
  pub path: SunPath = sun.usual_path,
  pub readonly steps: Int = steps_per_day / 6,
  pub readonly journeys: List<Journey> = [],
  dice: Dice,
}

pub fn World.new(seed: u32) -> World {
  var dice = Dice(seed)
  field = opening.old_snow(seed, edit dice)
  World { field, dice }
}

pub fn World.day(self) -> Int { @steps / steps_per_day + 1 }

pub fn World.sun(self) -> Sun {
  @path.sun_at(F32(@steps % steps_per_day) / F32(steps_per_day))
}

pub fn World.step(edit self) {
  @steps += 1
  @journeys = carving.shine(edit @field, @sun(), edit @dice)
  sliding.step(edit @field, edit @dice)
  toppling.step(edit @field, none, edit @dice)
}
