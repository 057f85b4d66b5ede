// All of the page's notices. They lie over the snow, so the stones and Keep, which can have many in
// a row, each show one at a time. A toast that has a button goes when its action is stopped, which
// is how the next one takes its place.
import widgets/toasts
import ./shelf { Outcome, Trouble }

// How many stones the notice that's showing is about.
var stones_told = 0

pub action tell_of_stones(returned: Size) {
  restart if running

  @stones_told += returned
  text = if @stones_told == 1 {
    "A stone was stacked too high, so it went back to the pile."
  } else {
    "{@stones_told} stones were stacked too high, so they went back to the pile."
  }

  _ = await toasts.show_with_button(text, "OK", duration: 6s)
  @stones_told = 0
}

// Once another world is in view, the notice would be about stones that aren't there.
pub fn forget_stones() {
  tell_of_stones.stop()
  @stones_told = 0
}

table words_for_keep(outcome: Outcome) -> Str {
  :kept    => "Kept on the shelf."
  :full    => "The shelf is full, with twelve sculptures. Delete one to keep another."
  :refused => "This browser couldn't store the sculpture, so it isn't on the shelf."
}

pub action tell_of_keep(outcome: Outcome) {
  restart if running

  _ = await toasts.show_with_button(words_for_keep(outcome), "OK", duration: 6s)
}

pub fn forget_keep() { tell_of_keep.stop() }

// The shelf also shows these words in place of the sculpture's picture.
pub table words_for_trouble(trouble: Trouble) -> Str {
  :damaged    => "This sculpture is damaged, and can't be opened."
  :missing    => "This sculpture has been deleted."
  :unreadable => "This browser couldn't read this sculpture."
}

pub fn warn_of_trouble(trouble: Trouble) { toasts.show(words_for_trouble(trouble), kind: :warning) }

pub fn warn_of_failed_delete() {
  toasts.show("This browser couldn't delete the sculpture.", kind: :warning)
}

pub fn warn_of_damaged_copy() {
  toasts.show(
    "The world that was saved is damaged, so here's the opening field.",
    kind: :warning,
    duration: 10s,
  )
}

var has_warned_of_failed_save = false

// It's said only once, so it waits for someone to be looking.
pub fn warn_of_failed_save() {
  if @has_warned_of_failed_save or not Window.is_visible() { return }
  @has_warned_of_failed_save = true
  toasts.show(
    "This browser won't store the world, so a reload won't bring it back as it is.",
    kind: :warning,
    duration: 10s,
  )
}
