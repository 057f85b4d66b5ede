// The copy of the world that a reload brings back. Every tab writes over the same one.
import widgets/toasts
import ./background
import ./saved { Sculpture }
import ./world { World }

const key = "world"

var has_warned = false

// It's none on a first visit, and if the copy is damaged.
pub fn last_saved() -> Sculpture? {
  found = saved.read(try Storage.get(:local, key))
  if found is none {
    toasts.show(
      "The world that was saved is damaged, so here's the opening field.",
      kind: :warning,
      duration: 10s,
    )
  }

  found
}

pub action save_soon(world: World, offset: F32) {
  skip if running

  store(await background.text_of(world, offset))
}

// This doesn't wait, so it can be done as the tab closes.
pub fn save_now(world: World, offset: F32) {
  // An older world mustn't arrive after this one.
  save_soon.stop()
  store(saved.write(world, offset))
}

fn store(text: Str) {
  if Storage.set(:local, key, text) or @has_warned { return }

  // It's said only once, so it waits for someone to be looking.
  if not Window.is_visible() { return }
  @has_warned = true
  toasts.show(
    "This browser won't store the world, so a reload won't bring it back as it is.",
    kind: :warning,
    duration: 10s,
  )
}
