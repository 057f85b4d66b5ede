// A stone that's been let go pushes the loose dust out of the cells that it covers.
//
// It never pushes any through snow, or setting down a stone could carry dust across a blade. These
// grains have cells, where they can wait for a way out. Grains in the air can't (landing.stet).
import ./dust
import ./field { Field }
import ./grid { Cell, Way, cell_count, column_of, columns, neighbor, row_of }
import ./room { admits_lying_grain, is_hiding_place }
import ./stones { StoneId }

// These orders decide between rooms that are equally near, so changing them changes where grains
// go.
const all_ways: [Way; 4] = [:left, :right, :up, :down]
const aside_and_up: [Way; 3] = [:left, :right, :up]

// Only dust that's hidden in a stone moves, and only to the open air.
spec fn is_pushed_out(before: Field, after: Field, held: StoneId?) -> Bool {
  identical(after, Field { ..before, dust: after.dust })
    and after.dust.pouch == before.dust.pouch
    and identical(after.dust.motes, before.dust.motes)
    and every cell in 0..cell_count {
      (was, now) = (before.dust.cells[cell], after.dust.cells[cell])
      (now <= was or not before.is_solid(cell))
        and (now >= was or not before.snow.has(cell) and before.stones.covers_without(cell, held))
    }
}

pub fn step(edit field: Field, held: StoneId?) {
  claim is_pushed_out(old field, field, held)

  // Dust that has no way out is only looked at once in a step.
  var seen = Set<Cell>()
  for cell in hidden_dust(field, held) {
    if seen.has(cell) { continue }
    cluster = cluster_at(field, cell, held)
    for inside in cluster.cells { seen.add(inside) }
    empty(edit field, cluster, held)
  }
}

fn hidden_dust(field: Field, held: StoneId?) -> List<Cell> {
  field.stones.all.flat_map(
    stone => stone.footprint.filter(
      cell => field.dust.cells[cell] > 0 and is_hiding_place(field, cell, held)
    )
  )
}

// The cells of some stones that touch, as far as they can be reached without crossing snow. The
// `rim` is the cells that are just beside them or on top.
data Cluster { cells: List<Cell>, rim: List<Cell> }

// Stones meet by their outlines, which can leave a cell of air or dust between two that touch.
fn cluster_at(field: Field, start: Cell, held: StoneId?) -> Cluster {
  claim every cell in result.cells { is_hiding_place(field, cell, held) }

  var cells = List<Cell>(), rim = List<Cell>()
  var seen = Set<Cell>(), next: List<Cell> = [start]
  while next.pop() is some(cell) {
    if seen.has(cell) { continue }
    seen.add(cell)
    is_inside = is_hiding_place(field, cell, held)
    if is_inside {
      cells.push(cell)
    } else if field.is_solid(cell) {
      continue
    } else if is_beside_or_on_a_stone(field, cell) {
      rim.push(cell)
    }

    for way in all_ways {
      near = neighbor(cell, way)
      if is_inside or is_hiding_place(field, near, held) { next.push(near) }
    }
  }

  Cluster { cells, rim }
}

// A cell that's tucked under a stone's edge isn't beside it.
fn is_beside_or_on_a_stone(field: Field, cell: Cell) -> Bool {
  covering = field.stones.covering
  touching = covering[neighbor(cell, :left)]
    | covering[neighbor(cell, :right)]
    | covering[neighbor(cell, :down)]
  touching & ~covering[neighbor(cell, :up)] != 0
}

// The grains fill the rim first. Once that's full, they push it up and aside, a layer at a time, so
// a stone that's deep in a heap is emptied too.
fn empty(edit field: Field, cluster: Cluster, held: StoneId?) {
  proved require every cell in cluster.cells { is_hiding_place(field, cell, held) }
  claim is_pushed_out(old field, field, held)

  var layer = cluster.rim, seen = Set.of(cluster.rim)
  while not layer.is_empty() and cluster.cells.any(cell => field.dust.cells[cell] > 0) {
    for cell in cluster.cells {
      while field.dust.cells[cell] > 0 and nearest_room(field, cell, layer) is some(outlet) {
        field.dust.shift(cell, outlet, dust.capacity)
      }

      if field.dust.cells[cell] > 0 { break }
    }

    layer = next_layer(field, layer, edit seen)
  }
}

fn nearest_room(field: Field, from: Cell, layer: [Cell]) -> Cell? {
  claim if result is some(cell) { admits_lying_grain(field, cell) }

  layer.filter(cell => admits_lying_grain(field, cell)).min_by(cell => distance_squared(from, cell))
}

fn distance_squared(from: Cell, to: Cell) -> Int {
  apart = (column_of(from) - column_of(to)).abs()
  (across, down) = (min(apart, columns - apart), row_of(from) - row_of(to))
  across * across + down * down
}

fn next_layer(field: Field, layer: [Cell], edit seen: Set<Cell>) -> List<Cell> {
  var outer = List<Cell>()
  for cell in layer {
    for way in aside_and_up {
      near = neighbor(cell, way)
      if field.is_solid(near) or seen.has(near) { continue }
      seen.add(near)
      outer.push(near)
    }
  }

  outer
}
