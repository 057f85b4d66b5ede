part of carving

// What two runs of hits do, one after the other, is what they do as one.
proof fn carvings_add_up(a: Snowpack, b: Snowpack, c: Snowpack, first: [Hit], second: [Hit]) {
  require is_carved_by(a, b, first), is_carved_by(b, c, second)
  require takes_up(a, b, first), takes_up(b, c, second)
  claim is_carved_by(a, c, first + second)
  claim takes_up(a, c, first + second)

  prove every top: Cell {
    every base: Cell {
      if is_neck(a, b, top, base) { is_neck(a, c, top, base) }
    }
  } by {
    neck_lasts(a, a, b, c, top, base)
  }

  prove every top: Cell {
    every base: Cell {
      if is_neck(b, c, top, base) { is_neck(a, c, top, base) }
    }
  } by {
    neck_lasts(a, b, c, c, top, base)
  }

  prove every cell in 0..cell_count {
    heat_reaching(a, b, first, cell) <= heat_reaching(a, c, first, cell)
  }

  prove every cell in 0..cell_count {
    heat_reaching(b, c, second, cell) <= heat_reaching(a, c, second, cell)
  }
}

// While snow is only being lost, a neck over one stretch of time is a neck over any longer one.
proof fn neck_lasts(
  earlier: Snowpack,
  before: Snowpack,
  after: Snowpack,
  later: Snowpack,
  top: Cell,
  base: Cell,
) {
  require every cell in 0..cell_count {
    earlier.cells[cell] >= before.cells[cell] and after.cells[cell] >= later.cells[cell]
  }

  decreases grid.rows - row_of(top)
  claim if is_neck(before, after, top, base) { is_neck(earlier, later, top, base) }

  if grid.below(top) is some(under) {
    neck_lasts(earlier, before, after, later, under, base)
    neck_lasts(earlier, before, after, later, grid.beside(under, -1), base)
    neck_lasts(earlier, before, after, later, grid.beside(under, 1), base)
  }
}

proof fn paths_last(a: Field, b: Field, c: Field, earlier: [Journey], latest: Journey) {
  require is_worn_from(a, b), is_worn_from(b, c), light.is_path_through(b, latest.hits)
  require every journey in earlier { is_path_between(a, b, journey.hits) }
  claim every journey in earlier { is_path_between(a, c, journey.hits) }
  claim is_path_between(a, c, latest.hits)
}

proof fn path_is_unshaded(first: Field, last: Field, hits: [Hit]) {
  require is_path_between(first, last, hits)
  claim every hit in hits { is_unshaded(last, hit) }
}
