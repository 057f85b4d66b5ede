// The steps that are taken in each of these frames.
fn steps_in(frames: [F64]) -> List<Int> {
  var metronome = Metronome(0.0), steps = List<Int>()
  for now in frames {
    metronome.note_frame(now, false)
    steps.push(metronome.spend())
  }

  steps
}

test "at 60 frames a second each frame has one step, even if it's a little early or late" {
  frames = List.filled_by(600, k => F64(k + 1) * 1000.0 / 60.0 + F64(k % 5 - 2))
  expect steps_in(frames).all(steps => steps == 1)
}

test "ten seconds have 600 steps at 15 frames a second or more, and fewer below that" {
  (rate, steps) = each((144, 600), (30, 600), (15, 600), (10, 400))
  expect steps_in(List.filled_by(rate * 10, k => F64(k + 1) * 1000.0 / F64(rate))).sum() == steps
}

test "a tab that was hidden for a minute doesn't catch up" {
  expect steps_in([60_000.0, 60_016.0]) == [4, 1]
}

test "the animation stops while the world holds still, and starts again each hour" {
  var metronome = Metronome(1000.0)
  for (now, is_still, time) in [(3000, false, 3), (9000, true, 3), (3_608_000, false, 2)] {
    metronome.note_frame(F64(now), is_still)
    expect metronome.animation_time() == F32(time)
  }
}
