// The dialog that shows the shelf.
import icons { Icon }
import storage
import widgets/dialog
import ./background
import ./grid
import ./notices
import ./session
import ./shelf { Trouble }
import ./thumbnail { Thumbnail }

type Face = sound(Thumbnail) | unsound(Trouble)
data Tile { key key: Text, face: Face }
type Listing = loading | refused | tiles(List<Tile>)

var is_open = false

// The notice about the last Keep would cover the shelf.
pub fn show() {
  notices.forget_keep()
  @is_open = true
}

pub view Gallery() {
  if @is_open {
    <dialog.Dialog class="shelf" aria-label="Shelf" on.close={@is_open = false}>
      <div class="top">
        <h2>"Shelf"</h2>
        <button class="ghost icon" aria-label="Close" on.click={@is_open = false}>
          <Icon name={icons.x}/>
        </button>
      </div>
      <Tiles/>
    </dialog.Dialog>
  }
}

view Tiles() {
  var listing = Listing.loading
  var outside_changes = 0
  live other_tabs = storage.watch(shelf.prefix, on.outside_change: @outside_changes += 1)

  task list {
    restart on shelf.changes, @outside_changes

    keys = await shelf.newest_first() else {
      @listing = :refused
      return
    }

    var tiles = List<Tile>()
    for key in keys { tiles.push(Tile { key, face: await face_of(key) }) }

    @listing = :tiles(tiles)
  }

  match @listing {
    :loading => <p class="muted">"Looking at the shelf…"</p>
    :refused => <p>"This browser won't let the page use its storage, so there's no shelf."</p>
    :tiles(tiles) => {
      <p class="muted">
        if tiles.is_empty() {
          "Nothing is here yet. Keep (K) puts the world in view on the shelf."
        } else {
          "{tiles.size} of {shelf.capacity}, newest first. They're kept in this browser."
        }
      </p>
      <ul tabindex="-1">
        for tile in tiles { <TileView tile={tile}/> }
      </ul>
    }
  }
}

fn face_of(key: Str) -> Face {
  text = await shelf.read(key) catch Trouble(trouble) { return :unsound(trouble) }
  :sound(await background.thumbnail_of(text) else return :unsound(:damaged))
}

view TileView(tile: Tile) {
  <li>
    match tile.face {
      :sound(thumbnail) => {
        name = "Day {thumbnail.day}, {thumbnail.share_of_snow}% snow"
        <button class="plain open" aria-label="Open {name}" on.click={await open(tile.key)}>
          <svg viewBox="0 0 {grid.columns} {grid.rows}" aria-hidden="true">
            <path class="ice" d={thumbnail.snow}/>
            <path class="stones" d={thumbnail.stones}/>
            <path class="dust" d={thumbnail.dust}/>
          </svg>
          <span>{name}</span>
        </button>
        <Delete key_to_delete={tile.key} name={name}/>
      }
      :unsound(trouble) => {
        <p class="unsound">{notices.words_for_trouble(trouble)}</p>
        <Delete key_to_delete={tile.key} name="One that can't be opened"/>
      }
    }
  </li>
}

view Delete(key_to_delete: Str, name: Str) {
  <button
    class="ghost icon delete"
    aria-label="Delete {name}"
    on.click={shelf.ask_to_delete(key_to_delete, name)}
  >
    <Icon name={icons.trash_2}/>
  </button>
}

// It's read afresh, since it may have been damaged or deleted since it was listed.
fn open(key: Str) {
  text = await shelf.read(key) catch Trouble(trouble) { return notices.warn_of_trouble(trouble) }
  if await background.thumbnail_of(text) is none { return notices.warn_of_trouble(:damaged) }
  session.order(:open(text))
  @is_open = false
}
