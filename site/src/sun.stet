// The sun's daily path, which is an arch over the middle of the field.
import math { pi }
import shading { Vec2, clamp, cos, mix, saturate, sin, vec2 }

// The share of a day for which the sun is up. Nights are short, since nothing is carved in them.
pub const daylight: F32 = 0.8

// The arch stands on the middle of the bedrock, and is up to this many cells high.
const radius: F32 = 240
const steepest_lean: F32 = 0.55

// `lean` runs from -1 to 1, and tips the arch to the left or the right. `breadth` runs from 0 to 1:
// a narrow arch cuts thin blades, and a broad one scoops out bowls.
pub data SunPath { lean: F32, breadth: F32 }

pub const usual_path = SunPath { lean: 0.42, breadth: 0.3 }

// `place` is measured from the arch's foot. `height` is 1 at noon, 0 at dawn and -1 at midnight.
pub data Sun { place: Vec2, height: F32 }

fn peak(breadth: F32) -> F32 { mix(1, 0.8, breadth) }

// `hour` runs from 0 at dawn to 1 at the next dawn.
pub fn SunPath.sun_at(self, hour: F32) -> Sun {
  turn =
    pi * (if hour < daylight { hour / daylight } else { 1 + (hour - daylight) / (1 - daylight) })
  up = mix(0.5, peak(@breadth), sin(turn))
  across = @lean * steepest_lean * up - cos(turn) * mix(0.16, 0.9, @breadth)
  Sun { place: vec2(across, -max(up, 0.2)) * radius, height: sin(turn) }
}

pub fn SunPath.noon(self) -> Vec2 { @sun_at(daylight / 2).place }

// The path whose noon is as near to this place as it can be.
pub fn SunPath.through(noon: Vec2) -> SunPath {
  breadth = saturate((-noon.y / radius - peak(0)) / (peak(1) - peak(0)))
  SunPath { lean: clamp(noon.x / (radius * peak(breadth) * steepest_lean), -1, 1), breadth }
}

// The way that its light travels.
pub fn Sun.heading(self) -> Vec2 { -@place.normalize_or_zero() }

// How much light falls on level ground, from 0 to 1.
pub fn Sun.power(self) -> F32 {
  claim 0 <= result <= 1
  claim if @height <= 0 { result == 0 }

  saturate(@height) * saturate(@heading().y)
}
