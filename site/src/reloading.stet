// The copy of the world that a reload brings back, and when a tab may write it.
//
// Every tab writes over the same copy. So a tab may save only if no other has been worked in since
// this one was last opened or worked in. `Studio.is_work` says which orders are work.
//
// To tell, each piece of work leaves a new mark beside the copy, and a tab that finds a mark it
// doesn't know stops saving.
import page
import ./background
import ./notices
import ./saved { Sculpture }
import ./studio { Studio }

pub const key = "world"
const mark_key = "latest-work"
const milliseconds_between_saves = 5000.0

// The mark that was there when this tab was last opened or worked in. If the browser wouldn't store
// the one for that work, a new one `is_owed`, and is left with the next save.
data Known { mark: Text? = none, is_owed: Bool = false }

var known = Known {}

// There's no mark before the first work, or once the browser's data has been cleared.
pub fn may_save() -> Bool {
  mark = Storage.get(:local, mark_key)
  mark is none or mark == @known.mark
}

pub fn note_work() {
  mark = page.uuid()
  @known = if Storage.set(:local, mark_key, mark) {
    Known { mark }
  } else {
    Known { mark: Storage.get(:local, mark_key), is_owed: true }
  }
}

// A tool that's held still goes on working, but doesn't outrank later work in another tab.
pub fn note_tool_held_still() {
  if may_save() { note_work() }
}

// This is read as the tab opens. It's none on a first visit, and if the copy is damaged.
pub fn last_saved() -> Sculpture? {
  @known.mark = Storage.get(:local, mark_key)
  found = saved.read(try Storage.get(:local, key))
  if found is none { notices.warn_of_damaged_copy() }
  found
}

// Saves every few seconds, going by the times of the page's frames.
pub type Autosave { last_save: F64 }

pub fn Autosave.new(first_frame: F64) -> Autosave { Autosave { last_save: first_frame } }

pub fn Autosave.save_if_due(edit self, studio: Studio, now: F64) {
  if now - @last_save < milliseconds_between_saves { return }
  save_soon(studio.sculpture())
  @last_save = now
}

action save_soon(sculpture: Frozen<Sculpture>) {
  skip if running

  store(await background.text_of(sculpture))
}

// This doesn't wait, so it can be done as the tab closes.
pub fn save_now(studio: Studio) {
  // An older world mustn't arrive after this one.
  save_soon.stop()
  store(studio.text())
}

fn store(text: Str) {
  if not may_save() { return }
  if @known.is_owed { note_work() }
  if not Storage.set(:local, key, text) { notices.warn_of_failed_save() }
}
