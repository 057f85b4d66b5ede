import test_tabs { css, wait }
import ./helpers/browsing { open_without_gpu, press, says }
import ./helpers/storing { keep_one }

with test_tabs

// A test's tabs never overlap in the middle of a Keep, so this doesn't try the lock between them.
test "when tabs reach for the last place at once, just one gets it" {
  set_time_limit(240s)
  tabs = [open_without_gpu(), open_without_gpu(), open_without_gpu()]
  for tab in tabs { tab.set_frame_rate(20) }
  for k in 0..11 { keep_one(tabs[k % 3]) }
  for tab in tabs { tab.press("k") }
  wait(200ms)
  expect tabs.count(tab => says(tab, "Kept on the shelf.")) == 1
  expect tabs.count(tab => says(tab, "The shelf is full, with twelve")) == 2
}

test "each Keep that can't be stored says so, and never that it was kept" {
  set_time_limit(240s)
  tab = open_without_gpu()
  tab.set_storage_full(true)
  for _ in 0..2 {
    always(() => tab.count(css(".toast"), showing: "Kept") == 0, () => press(tab, "k"))
    expect says(tab, "couldn't store the sculpture")
    tab.click("OK")
    wait(1s)
  }

  tab.set_storage_full(false)
  keep_one(tab)
}

test "K that's held down keeps once" {
  set_time_limit(240s)
  tab = open_without_gpu()
  tab.key_down("k")
  for _ in 0..13 { tab.key_repeat("k") }
  wait(200ms)
  expect says(tab, "Kept on the shelf.")
}
