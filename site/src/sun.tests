test "the sun rises on the left, sets on the right and gives nothing at night" {
  path = SunPath { lean: 0, breadth: 0.5 }
  expect path.sun_at(0.1).heading().x > 0 and path.sun_at(0.7).heading().x < 0
  expect path.sun_at(0.4).power() > 0.99
  expect path.sun_at(each(0.81, 0.9, 0.99)).power() == 0
}

test "a path can be found again from its noon" {
  path = SunPath { lean: each(-1, 0.3, 1), breadth: each(0, 0.6, 1) }
  found = SunPath.through(path.noon())
  expect (found.lean - path.lean).abs() < 0.001 and (found.breadth - path.breadth).abs() < 0.001
}

test "a noon that's out of reach gives the nearest path" {
  expect SunPath.through(vec2(-900, 50)) == SunPath { lean: -1, breadth: 1 }
  expect SunPath.through(vec2(900, -900)) == SunPath { lean: 1, breadth: 0 }
}
