import ./grid { cell_at, whole }
import ./helpers/fields { add_block, level_field }
import ./sun { SunPath }

fn traces_over(edit field: Field) -> List<Trace> {
  var traces = Traces(), dice = Dice(2)
  noon = SunPath { lean: 0, breadth: 0 }.sun_at(0.4)
  for _ in 0..100 {
    journeys = carving.shine(edit field, noon, edit dice)
    traces.step(field, journeys, 1)
  }

  traces.all
}

test "glints bounce between walls and grow weaker, and always turn in the open air" {
  var field = level_field(150)
  for k in 0..16 { add_block(edit field, k * 40, k * 40 + 20, 100) }
  glints = traces_over(edit field).filter(trace => trace.kind is :glint)
  expect glints.count(glint => glint.start > 0) > 30
  for glint in glints {
    expect (glint.strength == 1) == (glint.start == 0)
    expect not field.snow.has(cell_at(whole(glint.to.x), whole(glint.to.y)))
  }
}

test "lone blades give off vapor, and level snow drips" {
  var blades = Field {}, level = level_field(150)
  for k in 0..16 { add_block(edit blades, k * 40, k * 40 + 4, 100) }
  over_blades = traces_over(edit blades)
  expect over_blades.any(trace => trace.kind is :wisp)
  expect over_blades.all(trace => trace.kind is not :drip)
  expect traces_over(edit level).count(trace => trace.kind is :drip) > 100
}
