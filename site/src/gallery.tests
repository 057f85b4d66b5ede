import shading { vec2 }
import test_tabs { BrowserTab, css, role, wait }
import ./helpers/browsing {
  click, moment, open_page, open_without_gpu, pile, press, reload, run_for, says, set_down_a_stone,
}
import ./helpers/looking { point_at }
import ./helpers/storing { in_view, keep_one }
import ./saved { Sculpture }
import ./world { World }

with test_tabs

fn tiles(tab: BrowserTab) -> List<Text> { tab.texts(css(".shelf li")) }

// The pictures are made one at a time.
fn show_shelf(tab: BrowserTab) {
  tab.click("Shelf")
  wait(200ms)
}

// Tiles are counted from 1.
fn open_tile(tab: BrowserTab, place: Int) { click(tab, css(".shelf li:nth-child({place}) .open")) }

fn ask_to_delete_tile(tab: BrowserTab, place: Int) {
  click(tab, css(".shelf li:nth-child({place}) .delete"))
}

// A sculpture that can be told by the lean of its sun.
fn keep_leaning(tab: BrowserTab, lean: Int) {
  tab.type("Lean", "{lean}")
  keep_one(tab)
}

// Opens each sculpture in turn.
fn leans_on_the_shelf(tab: BrowserTab) -> List<Int> {
  show_shelf(tab)
  count = tiles(tab).size
  click(tab, "Close")
  List.filled_by(count, k => {
    show_shelf(tab)
    open_tile(tab, k + 1)
    tab.value("Lean").to_int() else panic("The slider has no number.")
  })
}

test "two tabs fill one shelf, newest first, and it takes no more until one is deleted" {
  set_time_limit(480s)
  (first, second) = (open_without_gpu(), open_without_gpu())
  show_shelf(second)
  expect second.has_text(role(:dialog), "Nothing is here yet")
  keep_leaning(first, 1)
  expect tiles(second) == ["Day 1, 82% snow"]
  click(second, "Close")

  for lean in 2..=12 {
    keep_leaning(if lean % 2 == 0 { second } else { first }, lean)
  }

  first.type("Lean", "13")
  press(first, "k")
  expect says(first, "The shelf is full, with twelve sculptures. Delete one")
  click(first, "Start over")
  expect leans_on_the_shelf(first) == [12, 11, 10, 9, 8, 7, 6, 5, 4, 3, 2, 1]

  show_shelf(second)
  ask_to_delete_tile(second, 3)
  click(second, "Cancel")
  expect tiles(second).size == 12
  ask_to_delete_tile(second, 3)
  second.click("Delete")
  wait(200ms)
  expect tiles(second).size == 11
  click(second, "Close")
  keep_leaning(first, 14)
  expect leans_on_the_shelf(second) == [14, 12, 11, 9, 8, 7, 6, 5, 4, 3, 2, 1]
}

const damaged = "This sculpture is damaged, and can't be opened."

test "damaged sculptures are called so and stay until they're deleted, and the others still open" {
  set_time_limit(240s)
  text = saved.write(World.new(1), 0)
  tab = open_without_gpu()
  for k, broken in [
    Text(text[..text.size - 300]),
    text.replace(`"pouch":36477`, `"pouch":36478`),
    with_snow_in_midair(text),
  ] {
    tab.store_file("shelf/000000000{k}-x", broken.bytes)
  }

  keep_leaning(tab, 4)
  set_down_a_stone(tab)
  before = in_view(tab)
  reload(tab)
  show_shelf(tab)
  expect tiles(tab) == ["Day 1, 82% snow", damaged, damaged, damaged]
  expect tab.count(css(".shelf .open")) == 1 and in_view(tab) == before
  click(tab, "Close")

  tab.set_storage_full(true)
  press(tab, "k")
  expect says(tab, "couldn't store the sculpture")
  show_shelf(tab)
  expect tiles(tab).size == 4
  open_tile(tab, 1)
  expect moment(tab) == "Day 1, from the shelf" and pile(tab) == "14" and tab.value("Lean") == "4"

  show_shelf(tab)
  ask_to_delete_tile(tab, 2)
  tab.click("Delete")
  wait(200ms)
  expect tiles(tab).size == 3 and tab.stored_file("shelf/0000000002-x") is none
  expect tab.stored_file("shelf/0000000000-x")?.text() == text[..text.size - 300]
}

test "a sculpture that's damaged after it was listed isn't opened" {
  set_time_limit(240s)
  text = saved.write(World.new(1), 0)
  tab = open_without_gpu()
  set_down_a_stone(tab)
  tab.store_file("shelf/0000000001-x", text.bytes)
  show_shelf(tab)
  tab.store_file("shelf/0000000001-x", text.bytes[..100])
  open_tile(tab, 1)
  expect says(tab, damaged) and tiles(tab) == [damaged] and pile(tab) == "13" and moment(tab) == ""
}

// Moves one of the last cells' snow to the first cell, in the top corner of the sky.
fn with_snow_in_midair(text: Str) -> Text {
  (head, some(runs)) = text.cut_text(`"snow":[[0,`) else panic("The sky isn't first.")
  (sky, some(rest)) = runs.cut(']') else panic("The run has no end.")
  (middle, some(last)) = rest.cut_last(',') else panic("There's one run.")
  (air, deep) = (sky.to_int() else 0, last.cut(']').0.to_int() else 0)
  "{head}\"snow\":[[10000,1],[0,{air - 1}]{middle},{deep - 1}],[0,1]]}"
}

test "a sculpture that's kept in the thick of things opens just so, again and again" {
  set_time_limit(480s)
  tab = open_page()
  tab.scroll_by(css("canvas"), 40.0, 0.0)
  tab.click("Bring fresh snow")
  run_for(tab, 2s)
  point_at(tab, vec2(300, -10))
  tab.pointer_down()
  run_for(tab, 1s)
  tab.pointer_up()
  tab.press("2")
  point_at(tab, vec2(240, 20))
  tab.pointer_down()
  wait(100ms)

  // Keeping leaves the stone in the hand.
  keep_one(tab)
  point_at(tab, vec2(200, 20))
  wait(100ms)
  expect in_view(tab).world.field.stones.all[2].pose?.center == vec2(240, 20) and moment(tab) == ""
  tab.pointer_up()
  tab.scroll_by(css("canvas"), 100.0, 0.0)
  run_for(tab, 1s)
  reload(tab)
  tab.set_gpu_drawing(false)

  show_shelf(tab)
  open_tile(tab, 1)
  run_for(tab, 1s)
  first = in_view(tab)
  expect first.world.field.dust.motes.size > 300 and first.world.overcast() == 1
  expect first.world.field.stones.all[2].pose?.center == vec2(280, 20) and first.pan == 40

  tab.click("Hurry the days")
  run_for(tab, 30s)
  press(tab, "p")
  later = in_view(tab).world
  expect later.day() == 6 and not later.is_snowing() and later.field.dust.motes.is_empty()
  expect (later.field.stones.all[2].pose?.center.y else 0) > 40

  show_shelf(tab)
  open_tile(tab, 1)
  expect in_view(tab) == first
  press(tab, "z")
  expect moment(tab) == "Day 6, before opening a sculpture"
  expect in_view(tab).world.field.snow == later.field.snow
}

test "each picture on the shelf is of its own sculpture's whole field" {
  set_time_limit(240s)
  var world = World.new(1)
  while world.day() < 3 { world.step(1) }
  tab = open_without_gpu()
  tab.store_file("shelf/0000000001-x", saved.write(world, 200).bytes)
  keep_one(tab)
  show_shelf(tab)
  expect tiles(tab) == ["Day 1, 82% snow", "Day 3, 67% snow"]
  path = tab.attribute(css(".shelf li:nth-child(2) .ice"), "d") else ""
  lengths = path.split('M').list().filter_map(stroke => (try stroke.cut('v').1).to_int())
  expect lengths.sum() == world.field.snow.cells.count(amount => amount > 0)
  expect path.starts_with("M0.5 ") and path.contains("M639.5 ")
}

test "the wheel scrolls a full shelf to its last sculpture, and doesn't pan the picture" {
  set_time_limit(480s)
  tab = open_without_gpu()
  tab.resize(320, 320)
  for _ in 0..12 { keep_one(tab) }
  show_shelf(tab)
  expect not tab.overflows_horizontally(css(".shelf")) and tab.count(css(".toast")) == 0
  tab.scroll_by(css(".shelf li:nth-child(1)"), 0.0, 5000.0)
  wait(500ms)
  last = tab.bounding_box(css(".shelf li:nth-child(12)"))
  expect last.y > 0.0 and last.y + last.height < 320.0 and in_view(tab).pan == 0
}

test "a finger or the keys alone can keep a sculpture, open it and delete it" {
  set_time_limit(480s)
  (tab, by_keys) = (open_without_gpu(), each(true, false))
  tab.resize(390, 780)
  name = "Day 1, 82% snow"
  for (target, words) in [
    ("Keep", "Kept on the shelf."),
    ("Shelf", "1 of 12"),
    ("Open {name}", "Day 1, from the shelf"),
    ("Shelf", "1 of 12"),
    ("Delete {name}", "Delete this sculpture?"),
    ("Delete", "Nothing is here yet"),
  ] {
    if by_keys {
      for _ in 0..20 {
        if not tab.is_focused(role(:button, target)) { tab.press("tab") }
      }

      tab.press("enter")
    } else {
      tab.tap(role(:button, target))
    }

    wait(600ms)
    expect tab.has_text(css("body"), words)
  }
}

test "a hole that's melted across the join is kept, and opens cell for cell after a reload" {
  set_time_limit(480s)
  tab = open_page()
  click(tab, "Start over")
  tab.scroll_by(css("canvas"), 320.0, 0.0)
  click(tab, "Melt")
  point_at(tab, vec2(320, 60))
  tab.pointer_down()
  for row in 61..=130 { point_at(tab, vec2(320, F32(row))) }
  tab.pointer_up()
  keep_one(tab)
  kept = in_view(tab).world.field.snow
  expect kept.cells.count(amount => amount == 0)
    == World.new(1).field.snow.cells.count(amount => amount == 0) + 360

  click(tab, "Start over")
  reload(tab)
  show_shelf(tab)
  open_tile(tab, 1)
  expect in_view(tab).world.field.snow == kept
}
