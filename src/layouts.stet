// Says where each point of a run belongs, for claims to use. It shares nothing with the code that
// it checks, and its numbers can't overflow.
import ./grids { Grid }

// A run's size, and the side of its tiles.
pub spec data Layout { fields: Int, rows: Int, columns: Int, side: Int }
  where fields >= 0 and rows >= 0 and columns >= 0 and side >= 1

pub spec fn Layout.of(grid: Grid, side: Int) -> Layout {
  require side >= 1

  Layout {
    fields: grid.variables.size * grid.hours.size * grid.levels.size,
    rows: grid.latitudes.size,
    columns: grid.longitudes.size,
    side,
  }
}

// A position in a run, counted from 0.
pub spec data Point { field: Int, row: Int, column: Int }

pub spec fn Layout.has(self, point: Point) -> Bool {
  0 <= point.field < @fields and 0 <= point.row < @rows and 0 <= point.column < @columns
}

pub spec fn Layout.bands(self) -> Int { (@rows + @side - 1) / @side }
pub spec fn Layout.tiles(self) -> Int { (@columns + @side - 1) / @side }
pub spec fn Layout.chunk_count(self) -> Int { @fields * @bands() * @tiles() }

pub spec fn Layout.number(self, field: Int, band: Int, tile: Int) -> Int {
  (field * @bands() + band) * @tiles() + tile
}

// The number of the chunk that has a point.
pub spec fn Layout.chunk_at(self, point: Point) -> Int {
  @number(point.field, point.row / @side, point.column / @side)
}

pub proof fn every_point_has_a_chunk(layout: Layout, point: Point) {
  require layout.has(point)

  claim 0 <= layout.chunk_at(point) < layout.chunk_count()
}
