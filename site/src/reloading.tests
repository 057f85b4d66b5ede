import random
import shading { vec2 }
import test_tabs { BrowserTab, css, open_blank_tab, role, wait }
import ./helpers/browsing {
  click, moment, open_page, open_without_gpu, pile, press, reload, run_for, set_down_a_stone,
}
import ./helpers/fields { pose_of }
import ./helpers/looking { color_at, is_brown, look }
import ./helpers/storing { keep_one, stored }
import ./world { World }

with test_tabs

test "a reload brings back the world and the view, and Start over can be undone" {
  set_time_limit(480s)
  tab = open_page()
  expect moment(tab) == "" and tab.attribute("Pause", "aria-pressed") == "false"
  tab.click("Hurry the days")
  run_for(tab, 6s)
  set_down_a_stone(tab)
  tab.type("Arch", "80")
  tab.click("Pause")
  tab.scroll_by(css("canvas"), 158.0, 0.0)
  run_for(tab, 10s)
  (before, counts) = (stored(tab), tab.texts(css(".ledger li")))
  expect (before.pan - 158).abs() < 0.01 and before.world.day() == 2

  tab.reload()
  tab.set_gpu_drawing(false)
  run_for(tab, 1s)
  expect moment(tab) == "Day 2, from your last visit" and tab.is_disabled("Back")
  expect tab.attribute("Pause", "aria-pressed") == "true" and tab.value("Arch") == "80"
  expect tab.texts(css(".ledger li")) == counts and pile(tab) == "13"
  reloaded = stored(tab)
  expect reloaded.world.field.snow == before.world.field.snow
  pose = pose_of(before.world.field, 1)
  look(tab)
  expect is_brown(color_at(tab, pose.center - vec2(158, 3)))

  click(tab, "Start over")
  expect tab.is_visible("Day 1") and tab.is_visible("82% snow") and pile(tab) == "14"
  run_for(tab, 6s)
  expect stored(tab).world.field.dust.pouch == 36_477
  press(tab, "z")
  run_for(tab, 6s)
  expect stored(tab) == reloaded and reloaded.pan == before.pan
}

test "the copy is never ten seconds old, and is brought up to date when the tab is hidden" {
  set_time_limit(120s)
  tab = open_without_gpu()
  tab.set_frame_rate(15)
  for lean in [10, 20, 30] {
    tab.type("Lean", "{lean}")
    wait(9s)
    expect stored(tab).world.path.lean == F32(lean) / 100
  }

  tab.type("Lean", "40")
  wait(100ms)
  tab.hide()
  expect stored(tab).world.path.lean == 0.4
}

test "with several tabs, a reload gives the world that was saved last" {
  set_time_limit(120s)
  (first, second) = (open_without_gpu(), open_without_gpu())
  first.hide()
  set_down_a_stone(second)
  wait(6s)
  second.close()
  third = open_without_gpu()
  expect pile(third) == "13" and pile(first) == "14"
}

// A tab is left in the background while a stone is set down in another, and is then shown.
fn leave_for_another_tab(first: BrowserTab) {
  first.hide()
  second = open_without_gpu()
  set_down_a_stone(second)
  wait(6s)
  second.close()
  first.show()
}

fn old_tab() -> BrowserTab {
  first = open_without_gpu()
  first.set_frame_rate(15)
  leave_for_another_tab(first)
  wait(20s)
  first.hover(css("canvas"))
  wait(100ms)
  first
}

test "an old tab that comes into view doesn't save over what was done in another" {
  set_time_limit(120s)
  old_tab().close()
  expect pile(open_without_gpu()) == "13"
}

test "an old tab saves again once it's been worked in" {
  set_time_limit(120s)
  first = old_tab()
  first.type("Lean", "10")
  wait(6s)
  expect stored(first).world.path.lean == 0.1
  first.close()
  next = open_without_gpu()
  expect next.value("Lean") == "10" and pile(next) == "14"
}

type Errand = delete | open | turn_the_wheel

test "in an old tab, opening a sculpture or turning the wheel is work, and deleting one isn't" {
  set_time_limit(240s)
  (errand, left) = each((Errand.delete, "13"), (Errand.open, "14"), (Errand.turn_the_wheel, "14"))
  first = open_without_gpu()
  keep_one(first)
  leave_for_another_tab(first)
  match errand {
    :delete => for target in ["Shelf", "Delete Day 1, 82% snow", "Delete"] {
      first.click(target)
      wait(200ms)
    }
    :open => for target in ["Shelf", "Open Day 1, 82% snow"] {
      first.click(target)
      wait(200ms)
    }
    :turn_the_wheel => first.scroll_by(css("canvas"), 0.0, 100.0)
  }

  wait(6s)
  first.close()
  expect pile(open_without_gpu()) == left
}

// A tab that still runs an earlier version has to find these too.
test "the copy and the mark of the latest work are stored under their usual keys" {
  tab = open_without_gpu()
  set_down_a_stone(tab)
  tab.hide()
  expect tab.stored_keys(:local).sorted() == ["latest-work", "world"]
}

table Deed   | is_work: Bool {
  set_down   | true
  lean       | true
  arch       | true
  pause      | true
  hurry      | true
  start_over | true
  choose     | false
  aim        | false
  keep       | false
  no_forward | false
  sit        | false
  reopen     | false
}

fn carry_out(tab: BrowserTab, deed: Deed) {
  match deed {
    :set_down => set_down_a_stone(tab)
    :lean => tab.type("Lean", if tab.value("Lean") == "1" { "2" } else { "1" })
    :arch => tab.type("Arch", if tab.value("Arch") == "1" { "2" } else { "1" })
    :pause => tab.press("p")
    :hurry => tab.press("f")
    :start_over => tab.click(role(:button, "Start over"))
    :choose => tab.press("3")
    :aim => tab.press_in(css("canvas"), "left")
    :keep => tab.press("k")
    :no_forward => tab.press("x")
    :sit => wait(6s)
    :reopen => reload(tab)
  }
}

test "each tab saves just when no other has been worked in since it was opened or worked in" {
  set_time_limit(240s)
  var rng = random.new(each(0..2)), may_save = [true; 3]
  tabs = List.filled_by(3, _ => open_without_gpu())
  for tab in tabs { tab.hide() }

  // No tab would write this text, so it shows whether one has saved.
  bait = " " + saved.write(World.new(1), 0)
  var deeds = List.filled_by(Deed.all.size * 2, k => Deed.all[k / 2])
  rng.shuffle(edit deeds)
  for deed in deeds {
    chosen = rng.below(3)
    tabs[chosen].show()
    wait(50ms)
    carry_out(tabs[chosen], deed)

    // The tab may be left before it has drawn another frame.
    if rng.below(2) == 0 { wait(50ms) }
    tabs[chosen].hide()
    if deed.is_work { may_save = [false; 3] }
    if deed.is_work or deed is :reopen { may_save[chosen] = true }

    for k, tab in tabs {
      tab.store(:local, key, bait)
      tab.show()
      wait(50ms)
      tab.hide()
      expect (deed, k, tab.stored(:local, key) != bait) == (deed, k, may_save[k])
    }
  }
}

test "a tool that's held still is work, until another tab is worked in" {
  set_time_limit(120s)
  first = open_without_gpu()
  first.type("Lean", "10")
  first.press("3")
  first.focus(css("canvas"))
  first.key_down("space")
  wait(50ms)
  second = open_without_gpu()
  first.hide()
  second.hide()
  expect stored(first).world.path.lean == 0.1

  second.show()
  second.type("Lean", "20")
  second.hide()
  first.show()
  wait(6s)
  expect stored(first).world.path.lean == 0.2
}

test "work that was done while the storage was full is safe from other tabs once it's saved" {
  set_time_limit(120s)
  (first, second) = (open_without_gpu(), open_without_gpu())
  first.hide()
  second.set_storage_full(true)
  set_down_a_stone(second)
  second.set_storage_full(false)
  second.close()
  first.show()
  expect stored(first).world.field.stones.in_pile() == 13
}

test "a lone tab goes on saving, untouched, after a reload and after the browser's data is cleared" {
  set_time_limit(120s)
  tab = open_without_gpu()
  set_down_a_stone(tab)
  reload(tab)
  for cleared in [key, mark_key] {
    tab.store(:local, key, none)
    tab.store(:local, cleared, none)
    wait(6s)
    expect stored(tab).world.field.stones.in_pile() == 13
  }
}

test "a tab that has stopped saving can still Keep, and that doesn't start it again" {
  set_time_limit(120s)
  (first, second) = (open_without_gpu(), open_without_gpu())
  set_down_a_stone(second)
  second.close()
  keep_one(first)
  first.hide()
  expect stored(first).world.field.stones.in_pile() == 13
}

const damaged = "The world that was saved is damaged, so here's the opening field."

test "a damaged copy is said to be, and the opening field takes its place" {
  set_time_limit(120s)
  var world = World.new(1)
  world.path.lean = -0.5
  text = saved.write(world, 0)
  (copy_text, is_damaged) = each(
    (text, false),
    (Text(text[..text.size / 2]), true),
    (text.replace(`"pouch":36477`, `"pouch":36478`), true),
    ("", true),
  )

  tab = open_blank_tab()
  tab.store(:local, key, copy_text)
  tab.visit("/")
  wait(50ms)
  expect tab.is_visible(damaged) == is_damaged
  expect tab.value("Lean") == if is_damaged { "42" } else { "-50" }
}

test "if the copy can't be stored the page says so once, and play and Back still work" {
  set_time_limit(120s)
  tab = open_without_gpu()
  tab.set_storage_full(true)
  tab.set_frame_rate(15)
  if each(false, true) {
    tab.hide()
    wait(1m)
    expect tab.count(css(".toast")) == 0
    tab.show()
  }

  wait(6s)
  expect tab.has_text(css(".toast"), "won't store the world")
  wait(10s)
  always(() => tab.count(css(".toast")) == 0, () => wait(11s))
  tab.set_frame_rate(60)
  set_down_a_stone(tab)
  expect pile(tab) == "13"
  press(tab, "z")
  expect pile(tab) == "14"

  // It goes on trying.
  tab.set_storage_full(false)
  press(tab, "x")
  wait(6s)
  reload(tab)
  expect pile(tab) == "13"
}
