// The snowfield through its days. Nothing here uses the GPU, so it goes on if that's lost.
import ./carving
import ./dice { Dice }
import ./drifts
import ./field { Field }
import ./grid { rows }
import ./light { Journey }
import ./sliding
import ./sun { Sun, SunPath }
import ./toppling

// The page takes 60 steps a second, so a day lasts 24 seconds.
pub const steps_per_day = 1440

// `journeys` are the latest step's sunbeams.
pub type World {
  pub readonly field: Field,
  pub path: SunPath = sun.usual_path,
  pub readonly steps: Int = steps_per_day / 6,
  pub readonly journeys: List<Journey> = [],
  dice: Dice,
}

// It opens on old snow, in which the sun has already made a start.
pub fn World.new(seed: u32) -> World {
  var world = World { field: Field {}, dice: Dice(seed) }
  surface = drifts.surface(seed, 12)
  for row in reverse 0..rows { drifts.fill_row(edit world.field.snow, row, surface) }
  for k in 0..200 {
    sun = world.path.sun_at(F32(k % 20) / 25)
    _ = carving.shine(edit world.field, sun, edit world.dice, haste: 10)
  }

  world
}

pub fn World.day(self) -> Int { @steps / steps_per_day + 1 }

pub fn World.sun(self) -> Sun {
  @path.sun_at(F32(@steps % steps_per_day) / F32(steps_per_day))
}

pub fn World.step(edit self) {
  @steps += 1
  @journeys = carving.shine(edit @field, @sun(), edit @dice)
  sliding.step(edit @field, edit @dice)
  toppling.step(edit @field, none, edit @dice)
}
