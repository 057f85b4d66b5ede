test "the hint says so when the chosen tool has run out" {
  empty = Readout { dust_left: 0, stones_left: 0 }
  expect hint(:dust, empty).contains("pouch is empty")
    and hint(:stone, empty).contains("Every stone")
  expect hint(:dust, Readout { ..empty, dust_left: 1 }).contains("Sweep dust")
  expect hint(:stone, Readout { ..empty, stones_left: 1 }).contains("set down a stone")
}
