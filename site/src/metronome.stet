// Turns the browser's frames, which come at any rate, into steps that are all the same length.

const step_seconds = 1.0 / 60.0

// Most screens also show 60 frames a second, each a little early or late. Starting this far into a
// step keeps that from giving one frame no step and the next one two.
const head_start = step_seconds / 4.0

// Four steps in a frame keep the pace down to 15 frames a second. Any more time is dropped, so that
// a slow machine, or a tab that was hidden and got no frames, doesn't have to catch up.
const most_unspent = 4.0 * step_seconds + head_start

// `unspent` is the seconds for which no step has been taken. The other times are in milliseconds.
pub type Metronome { last_frame: F64, unspent: F64 = head_start, animated: F64 }

pub fn Metronome.new(first_frame: F64) -> Metronome {
  Metronome { last_frame: first_frame, animated: first_frame }
}

pub fn Metronome.note_frame(edit self, now: F64, is_world_still: Bool) {
  @unspent = min(@unspent + (now - @last_frame) / 1000.0, most_unspent)
  if not is_world_still { @animated += now - @last_frame }
  @last_frame = now
}

// Returns how many steps are due, and counts them as taken.
pub fn Metronome.spend(edit self) -> Int {
  var steps = 0
  while @unspent >= step_seconds {
    @unspent -= step_seconds
    steps += 1
  }

  steps
}

// The seconds that the clouds, flakes and ripples go by, which stop while the world holds still.
// They start again each hour, since shaders can't count finely for longer.
pub fn Metronome.animation_time(self) -> F32 { F32((@animated / 1000.0).floor_mod(3600)) }
