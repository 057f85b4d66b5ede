// A few of the real sunbeams are picked out and slowed down, so that the viewer can watch them
// bounce, and see the vapor and water that they make. None of this affects the field.
import shading { Vec2, modulo, vec2 }
import ./carving
import ./dice { Dice }
import ./field { Field }
import ./grid { column_of, columns, row_of }
import ./light { Hit, Journey }
import ./ray { Ray, Steps }

// Traces last for this many steps.
pub const lifetime = 150

// How far a glint moves in a step, and how far above the field it first shows.
pub const glint_speed: F32 = 1.3
const approach: F32 = 46

// A `glint` is one straight stretch of a beam. The beam has gone `start` cells when it gets to
// `from`, and has `strength` of its energy left. A `wisp` of vapor or a `drip` starts at `from`.
pub type Kind = glint | wisp | drip
pub data Trace { kind: Kind, from: Vec2, to: Vec2, start: F32 = 0, strength: F32, age: F32 = 0 }

pub type Traces { pub readonly all: List<Trace>, dice: Dice }

pub fn Traces.new() -> Traces { Traces { all: [], dice: Dice(1) } }

pub fn Traces.step(edit self, field: Field, journeys: [Journey], power: F32) {
  for edit trace in @all { trace.age += 1 }
  @all.retain(trace => trace.age < F32(lifetime))
  for journey in journeys {
    if @dice.chance(power * 0.008) { add_glints(edit @all, journey) }
    if @dice.chance(power * 0.012) and journey.hits.last() is some(hit) { @add_thaw(field, hit) }
  }
}

fn place_after(ray: Ray, steps: Steps) -> Vec2 {
  vec2(F32(ray.column_after(steps)), F32(ray.row_after(steps))) + 0.5
}

// From where a ray starts to the last open cell, which is where the next one starts.
fn span(hit: Hit) -> Vec2 {
  place_after(hit.ray, max(hit.steps - 1, 0)) - place_after(hit.ray, 0)
}

// Each stretch is measured from the last, so that a beam that crosses the join stays whole.
fn add_glints(edit all: List<Trace>, journey: Journey) {
  direct = journey.hits.first() else return
  landing = place_after(direct.ray, 0) + span(direct)
  var to = vec2(modulo(landing.x, F32(columns)), landing.y), start: F32 = 0
  var from = to - span(direct).normalize_or_zero() * approach
  for k, hit in journey.hits {
    if k > 0 { (from, to) = (to, to + span(hit)) }
    all.push(Trace {
      kind: :glint,
      from,
      to,
      start,
      strength: F32(hit.energy) / F32(direct.energy),
    })

    start += (to - from).length()
  }
}

fn Traces.add_thaw(edit self, field: Field, hit: Hit) {
  cell = hit.warms else return
  if hit.split.into_snow == 0 { return }
  at = vec2(F32(column_of(cell)), F32(row_of(cell))) + 0.5
  is_dry = @dice.roll() * 100 < F32(carving.wind_at(field.snow, cell, edit @dice))
  strength = 0.4 + @dice.roll() * 0.6
  to = at + (if is_dry { vec2(16 + @dice.around(9), -30) } else { vec2(0, 70) }) * strength
  @all.push(Trace { kind: if is_dry { :wisp } else { :drip }, from: at, to, strength })
}
