// Random numbers that a seed repeats. The standard generator works in 64 bits, which is slow in a
// browser, and light needs thousands of these for each frame. This is Marsaglia's xorshift.
import json { Json }

pub type Dice { state: u32 }
pub Dice is Json

pub fn Dice.new(seed: u32) -> Dice { Dice { state: (seed *% 2_654_435_761) | 1 } }

// No seed leads to this state, from which every roll would be 0.
pub fn Dice.is_stuck(self) -> Bool { @state == 0 }

// At least 0, and less than 1.
pub fn Dice.roll(edit self) -> F32 {
  @state ^= @state <<% 13
  @state ^= @state >> 17
  @state ^= @state <<% 5
  F32(@state >> 8) / 16_777_216
}

// From `-reach` to `reach`.
pub fn Dice.around(edit self, reach: F32) -> F32 { (@roll() * 2 - 1) * reach }

pub fn Dice.chance(edit self, probability: F32) -> Bool { @roll() < probability }

test "rolls are spread evenly" {
  var dice = Dice(0), tenths = [0; 10]
  for _ in 0..10_000 { tenths[(dice.roll() * 10).to_int_clamped()] += 1 }
  expect tenths.all(count => 900 < count < 1100)
}
