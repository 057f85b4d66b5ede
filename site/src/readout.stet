// The figures that the page shows.
import ./dust
import ./snow
import ./world { World }

// The three shares are percentages of all the snow, which add up to 100. `lean` and `breadth` are
// the sun's path, in hundredths.
pub data Readout {
  day: Int = 1,
  snow: Int = 100,
  water: Int = 0,
  vapor: Int = 0,
  dust_left: Int = 100,
  stones_left: Int = 0,
  lean: Int = 0,
  breadth: Int = 0,
  is_snowing: Bool = false,
}

// How far a percentage is above the truth. `snow.supply` of these make a point.
spec fn excess(percent: Int, units: Int) -> Int { percent * snow.supply - units * 100 }

pub fn Readout.of(world: World) -> Readout {
  claim result.snow + result.water + result.vapor == 100
  claim result.snow >= 0 and result.water >= 0 and result.vapor >= 0

  // Each is the nearest whole percent. An exact half goes up for water, and down for vapor.
  spec pack = world.field.snow
  claim -snow.supply < 2 * excess(result.water, pack.water) <= snow.supply
  claim -snow.supply <= 2 * excess(result.vapor, pack.vapor) < snow.supply

  // The snow is less than a point from what's in the cells, so a bare field shows none.
  claim excess(result.snow, pack.cells.sum()).abs() < snow.supply

  half = snow.supply / 2
  water = (world.field.snow.water * 100 + half) / snow.supply
  vapor = (world.field.snow.vapor * 100 + half - 1) / snow.supply
  Readout {
    day: world.day(),
    snow: 100 - water - vapor,
    water,
    vapor,
    dust_left: (world.field.dust.pouch * 100).ceil_div(dust.supply),
    is_snowing: world.is_snowing(),
    stones_left: world.field.stones.in_pile(),
    lean: (world.path.lean * 100).round().to_int_clamped(),
    breadth: (world.path.breadth * 100).round().to_int_clamped(),
  }
}
