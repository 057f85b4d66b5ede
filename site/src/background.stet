// Writing or reading a world can take longer than a frame, so it's done on another core. If the
// browser can't start a worker, it's done here after all.
import worker
import ./saved { Sculpture }
import ./thumbnail { Thumbnail }

pub fn text_of(sculpture: Sculpture) -> Text {
  await worker.run(() => sculpture.text()) else sculpture.text()
}

// It's none if the text is damaged.
pub fn thumbnail_of(text: Text) -> Thumbnail? {
  await worker.run(() => read_thumbnail(text)) else read_thumbnail(text)
}

fn read_thumbnail(text: Str) -> Thumbnail? { Thumbnail.of((try saved.read(text)).world) }
