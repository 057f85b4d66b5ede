import ./grid { columns }
import ./helpers/viewer { Viewer, middle_of }
import ./saved
import ./thumbnail { Thumbnail }

fn counts(viewer: Viewer) -> (Int, Int, Int) {
  readout = Readout.of(viewer.studio.world)
  (readout.snow, readout.water, readout.vapor)
}

test "the counts are right at the opening and at each other dawn, and so is the shelf's" {
  set_time_limit(240s)
  var viewer = Viewer.starting_over(:melt)
  var seen: List<(Int, Int, Int)> = [counts(viewer)]
  viewer.send(:toggle_pause)
  for day in [2, 4, 6] {
    while viewer.studio.world.day() < day { viewer.studio.step() }
    seen.push(counts(viewer))
  }

  expect seen == [(82, 14, 4), (74, 19, 7), (59, 29, 12), (45, 38, 17)]
  viewer.wait(1s)
  viewer.send(:back)
  kept = saved.read(saved.write(viewer.studio.world, 0)) else panic("It's called damaged.")
  tile = Thumbnail.of(kept.world)
  expect (tile.day, tile.share_of_snow) == (6, 45)
}

test "a field that's melted bare has no snow in its count" {
  set_time_limit(120s)
  var viewer = Viewer.starting_over(:melt)

  // The press begins in the open sky, and then sweeps each row in turn.
  for row in 30..grid.rows {
    viewer.point(middle_of(320, row))
    for _ in 0..columns / 8 { viewer.send(:pan_by(8.0 / 512)) }
  }

  expect viewer.studio.world.field.snow.cells.sum() == 0 and counts(viewer) == (0, 96, 4)
}
