// The sculptures that are kept in this browser. Each is a file of its own, which is written once,
// so no tab can write over what another has kept.
import browser
import page
import widgets/dialog
import ./background
import ./notices
import ./saved { Sculpture }

pub const prefix = "shelf/"
pub const capacity = 12

// How many times this tab has changed the shelf.
pub var changes = 0

pub type Outcome = kept | full | refused

pub action keep(sculpture: Frozen<Sculpture>) {
  queue if running

  text = await background.text_of(sculpture)

  // Tabs take turns, or two could both take the last place.
  _ = await navigator.locks.request(prefix, _ => notices.tell_of_keep(await store(text))) catch _ {
    notices.tell_of_keep(:refused)
  }

  @changes += 1
}

fn store(text: Str) -> Outcome {
  claim (result is :kept) == Storage.set_file returned true
  claim before Storage.set_file(_, file) {
    file is not none and any Storage.files(_) returned some(files) { files.size < 12 }
  }

  files = await Storage.files(prefix) else return :refused
  if files.size >= capacity { return :full }
  key = next_key(files.map(file => file.0), page.uuid())
  file = Files.from_bytes("sculpture.json", "application/json", text)
  if await Storage.set_file(key, file) { :kept } else { :refused }
}

// Keys sort from the oldest to the newest, even if the clock is changed. The id tells a sculpture
// from a deleted one that had its number.
fn next_key(keys: [Text], id: Str) -> Text {
  numbers = keys.filter_map(key => u32.of(try (try key.strip_prefix(prefix)).cut('-').0.to_int()))
  "{prefix}{(Int(numbers.max() else 0) + 1).zero_pad(10)}-{id}"
}

expect next_key([], "a") == "shelf/0000000001-a"

expect next_key(["shelf/0000000002-z", "shelf/0000000009-y", "shelf/x"], "a")
  == "shelf/0000000010-a"

// It's none if the browser refuses.
pub fn newest_first() -> List<Text>? {
  (try await Storage.files(prefix)).map(file => file.0).reversed()
}

pub type Trouble = damaged | missing | unreadable

pub fn read(key: Str) -> Text {
  match await Storage.get_file(key) {
    :found(file) => {
      bytes = await Files.read_bytes(file) else fail Trouble.unreadable
      bytes.utf8() else fail Trouble.damaged
    }
    :missing => fail Trouble.missing
    :failed(_) => fail Trouble.unreadable
  }
}

pub action ask_to_delete(key: Text, name: Text) {
  overlap if running

  is_sure = await dialog.confirm(
    "Delete this sculpture?",
    detail: "{name}. This can't be undone.",
    accept: "Delete",
    is_destructive: true,
  )

  if not is_sure { return }
  if not await Storage.set_file(key, none) { notices.warn_of_failed_delete() }
  @changes += 1
}
