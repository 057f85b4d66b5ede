const still = Mote { at: Vec2.zero(), velocity: Vec2.zero() }

test "a mote that finds its cell full stays in the air" {
  var dust = Dust()
  for _ in 0..capacity + 3 { dust.throw(still) }
  for _ in 0..capacity + 3 { dust.land_mote(0, 7) }
  expect (dust.cells[7], dust.motes.size, dust.pouch) == (capacity, 3, supply - capacity - 3)
}

test "an empty pouch throws nothing, until some dust is gathered" {
  var dust = Dust()
  for cell in 0..supply { dust.place(cell, 1) }
  dust.throw(still)
  expect dust.motes.is_empty()

  dust.gather(5)
  dust.throw(still)
  expect (dust.motes.size, dust.pouch, dust.cells[5]) == (1, 0, 0)
}

test "grains that don't fit stay behind" {
  var dust = Dust()
  dust.place(1, 10)
  dust.place(2, 12)
  dust.shift(1, 2, capacity)
  expect (dust.cells[1], dust.cells[2]) == (6, capacity)
}
