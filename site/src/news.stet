// The page's notices. They lie over the snow, so each subject has one at a time. A toast that has a
// button goes when its action is stopped, which is how the next one takes its place.
import widgets/toasts

// How many stones the notice that's showing is about.
var stones_told = 0

pub action tell_of_stones(returned: Size) {
  restart if running

  @stones_told += returned
  text = if @stones_told == 1 {
    "A stone was stacked too high, so it went back to the pile."
  } else {
    "{@stones_told} stones were stacked too high, so they went back to the pile."
  }

  _ = await toasts.show_with_button(text, "OK", duration: 6s)
  @stones_told = 0
}

// Once another world is in view, the notice would be about stones that aren't there.
pub fn forget_stones() {
  tell_of_stones.stop()
  @stones_told = 0
}
