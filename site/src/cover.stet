// What a cover of dust does to the light that strikes it. A little darkens the snow, so that it
// reflects less and melts faster. A lot keeps the heat from getting down to the snow at all.
import ./snow { Heat, Percent }

// How many grains lie on a column of snow. Any more than `blanket` make no difference.
pub type Cover = Int where 0 <= it <= blanket
pub const blanket = 32

// Where a ray's energy goes. What's `shed` warms dust or stone, which gives it up to the air.
pub data Split { reflected: Heat, into_snow: Heat, shed: Heat }

fn albedo(cover: Cover) -> Percent { 70 - 12 * min(cover, 4) }

// The share of the absorbed heat that gets through the dust.
fn conduction(cover: Cover) -> Percent { min((blanket - cover) * 4, 100) }

pub fn split(energy: Heat, cover: Cover) -> Split {
  claim result.reflected + result.into_snow + result.shed == energy
  claim energy == 0 or result.reflected < energy

  reflected = energy * albedo(cover) / 100
  into_snow = (energy - reflected) * conduction(cover) / 100
  Split { reflected, into_snow, shed: energy - reflected - into_snow }
}

// A ray has to carry some energy, or rounding would hide the difference.
pub proof fn thin_dust_speeds_melting_and_thick_dust_slows_it(energy: Heat, cover: Cover) {
  require energy >= 100

  spec (dusty, clean) = (split(energy, cover).into_snow, split(energy, 0).into_snow)
  claim if 1 <= cover <= 20 { dusty > clean }
  claim if cover >= 24 { dusty < clean }
  claim if cover == blanket { dusty == 0 }
}

expect split(1000, 0) == Split { reflected: 700, into_snow: 300, shed: 0 }
expect split(1000, 4) == Split { reflected: 220, into_snow: 780, shed: 0 }
expect split(1000, blanket) == Split { reflected: 220, into_snow: 0, shed: 780 }
