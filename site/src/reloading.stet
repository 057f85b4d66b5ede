// The copy of the world that a reload brings back. Every tab writes over the same one, so each
// piece of work leaves a new mark beside it, and a tab that finds a mark it doesn't know stops
// saving.
import page
import widgets/toasts
import ./background
import ./saved { Sculpture }
import ./studio { Studio }

const key = "world"
const mark_key = "latest-work"

var has_warned = false

// The mark that was there when this tab was last opened or worked in.
var known_mark: Text? = none

// The browser wouldn't store the mark for this tab's latest work.
var is_mark_owed = false

// It's none on a first visit, and if the copy is damaged.
pub fn last_saved() -> Sculpture? {
  @known_mark = Storage.get(:local, mark_key)
  found = saved.read(try Storage.get(:local, key))
  if found is none {
    toasts.show(
      "The world that was saved is damaged, so here's the opening field.",
      kind: :warning,
      duration: 10s,
    )
  }

  found
}

pub fn note_work() {
  mark = page.uuid()
  @is_mark_owed = not Storage.set(:local, mark_key, mark)
  @known_mark = if @is_mark_owed { Storage.get(:local, mark_key) } else { mark }
}

// There's no mark before the first work, or once the browser's data has been cleared.
pub fn may_save() -> Bool {
  mark = Storage.get(:local, mark_key)
  mark is none or mark == @known_mark
}

pub action save_soon(sculpture: Frozen<Sculpture>) {
  skip if running

  store(await background.text_of(sculpture))
}

// This doesn't wait, so it can be done as the tab closes.
pub fn save_now(studio: Studio) {
  // An older world mustn't arrive after this one.
  save_soon.stop()
  store(studio.text())
}

fn store(text: Str) {
  if not may_save() { return }
  if @is_mark_owed { note_work() }
  if Storage.set(:local, key, text) or @has_warned { return }

  // It's said only once, so it waits for someone to be looking.
  if not Window.is_visible() { return }
  @has_warned = true
  toasts.show(
    "This browser won't store the world, so a reload won't bring it back as it is.",
    kind: :warning,
    duration: 10s,
  )
}
