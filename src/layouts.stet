// Says where each point of a run belongs, for claims to use. It shares nothing with the code that
// it checks, and its numbers can't overflow.
import ./grids { Grid, value_size }

// A run's size, and the side of its tiles.
pub spec data Layout { fields: Int, rows: Int, columns: Int, side: Int }
  where fields >= 0 and rows >= 0 and columns >= 0 and side >= 1

pub spec fn Layout.of(grid: Grid, side: Int) -> Layout {
  require side >= 1

  Layout {
    fields: grid.variables.size * grid.hours.size * grid.levels.size,
    rows: grid.latitudes.size,
    columns: grid.longitudes.size,
    side,
  }
}

// A position in a run, counted from 0.
pub spec data Point { field: Int, row: Int, column: Int }

pub spec fn Layout.has(self, point: Point) -> Bool {
  0 <= point.field < @fields and 0 <= point.row < @rows and 0 <= point.column < @columns
}

pub spec fn Layout.bands(self) -> Int { (@rows + @side - 1) / @side }
pub spec fn Layout.tiles(self) -> Int { (@columns + @side - 1) / @side }
pub spec fn Layout.chunk_count(self) -> Int { @fields * @bands() * @tiles() }

pub spec fn Layout.number(self, field: Int, band: Int, tile: Int) -> Int {
  (field * @bands() + band) * @tiles() + tile
}

// The number of the chunk that has a point.
pub spec fn Layout.chunk_at(self, point: Point) -> Int {
  @number(point.field, point.row / @side, point.column / @side)
}

pub proof fn every_point_has_a_chunk(layout: Layout, point: Point) {
  require layout.has(point)

  claim 0 <= layout.chunk_at(point) < layout.chunk_count()
}

pub proof fn a_number_names_its_chunk(layout: Layout, field: Int, band: Int, tile: Int) {
  require 0 <= field, 0 <= band < layout.bands(), 0 <= tile < layout.tiles()

  spec number = layout.number(field, band, tile)
  claim number >= 0
  claim layout.field_of(number) == field,
    layout.band_of(number) == band,
    layout.tile_of(number) == tile

  divides_back(field * layout.bands() + band, layout.tiles(), tile)
}

pub proof fn divides_back(quotient: Int, divisor: Int, remainder: Int) {
  require 0 <= quotient, 0 <= remainder < divisor

  claim (quotient * divisor + remainder) / divisor == quotient
  claim (quotient * divisor + remainder) % divisor == remainder
}

pub spec fn Layout.field_of(self, number: Int) -> Int {
  number / max(@tiles(), 1) / max(@bands(), 1)
}

pub spec fn Layout.band_of(self, number: Int) -> Int {
  number / max(@tiles(), 1) % max(@bands(), 1)
}

pub spec fn Layout.tile_of(self, number: Int) -> Int { number % max(@tiles(), 1) }

pub spec fn Layout.height(self, band: Int) -> Int { min(@side, @rows - band * @side) }
pub spec fn Layout.width(self, tile: Int) -> Int { min(@side, @columns - tile * @side) }

// Returns `count` values from position `first` on, or nothing if they aren't all there.
pub spec fn values_at(values: [u8], first: Int, count: Int) -> [u8] {
  (from, to) = (first * value_size, (first + count) * value_size)
  if 0 <= from <= to <= values.size { values[from..to] } else { [] }
}

// A point's value, where `values` is all that follows the header of a run file.
pub spec fn Layout.value(self, values: [u8], point: Point) -> [u8] {
  values_at(values, (point.field * @rows + point.row) * @columns + point.column, 1)
}

// The values in some of a row's columns.
pub spec fn Layout.row(self, values: [u8], field: Int, row: Int, columns: [Int]) -> [u8] {
  columns.flat_map(column => @value(values, Point { field, row, column }))
}

pub spec fn Layout.fits(self, values: [u8]) -> Bool {
  values.size == @fields * @rows * @columns * value_size
}

// The whole rows that one band has.
pub spec fn Layout.band(self, values: [u8], field: Int, band: Int) -> [u8] {
  values_at(values, (field * @rows + band * @side) * @columns, @height(band) * @columns)
}

// One tile's part of each of the first `count` rows.
pub spec fn Layout.tile(self, rows: [u8], tile: Int, count: Int) -> [u8] {
  if count <= 0 { return [] }
  @tile(rows, tile, count - 1)
    + values_at(rows, (count - 1) * @columns + tile * @side, @width(tile))
}

// What the chunk with this number has to hold.
pub spec fn Layout.chunk(self, values: [u8], number: Int) -> [u8] {
  band = @band_of(number)
  @tile(@band(values, @field_of(number), band), @tile_of(number), @height(band))
}

// Where a point's value is in its chunk.
pub spec fn Layout.place_in_chunk(self, point: Point) -> Int {
  point.row % @side * @width(point.column / @side) + point.column % @side
}

pub proof fn a_chunk_holds_its_points(layout: Layout, values: [u8], point: Point) {
  require layout.fits(values), layout.has(point)

  spec chunk = layout.chunk(values, layout.chunk_at(point))
  claim values_at(chunk, layout.place_in_chunk(point), 1) == layout.value(values, point)
  claim layout.value(values, point).size == value_size

  band = point.row / layout.side
  tile = point.column / layout.side
  row = point.row % layout.side
  column = point.column % layout.side
  a_number_names_its_chunk(layout, point.field, band, tile)
  rows = layout.band(values, point.field, band)
  a_band_holds_its_rows(layout, values, point.field, band, row, point.column)
  a_tile_holds_its_columns(layout, rows, tile, layout.height(band), row, column)
}

// Columns that are next to each other in one tile are next to each other in its chunk.
pub proof fn a_chunk_holds_neighbors(
  layout: Layout,
  values: [u8],
  field: Int,
  row: Int,
  tile: Int,
  from: Int,
  to: Int,
) {
  require layout.fits(values), 0 <= field < layout.fields, 0 <= row < layout.rows
  require 0 <= tile, 0 <= from < to <= layout.width(tile)
  decreases to - from

  spec chunk = layout.chunk(values, layout.number(field, row / layout.side, tile))
  spec start = row % layout.side * layout.width(tile)
  spec left = tile * layout.side
  claim (start + to) * value_size <= chunk.size
  claim values_at(chunk, start + from, to - from)
    == layout.row(values, field, row, range_list(left + from, left + to))

  divides_back(tile, layout.side, to - 1)
  a_chunk_holds_its_points(layout, values, Point { field, row, column: left + to - 1 })
  if from < to - 1 {
    a_chunk_holds_neighbors(layout, values, field, row, tile, from, to - 1)
  }
}

proof fn a_band_holds_its_rows(
  layout: Layout,
  values: [u8],
  field: Int,
  band: Int,
  row: Int,
  column: Int,
) {
  require layout.fits(values), 0 <= field < layout.fields, 0 <= band
  require 0 <= row < layout.height(band), 0 <= column < layout.columns

  spec rows = layout.band(values, field, band)
  claim rows.size == layout.height(band) * layout.columns * value_size
  claim values_at(rows, row * layout.columns + column, 1)
    == layout.value(values, Point { field, row: band * layout.side + row, column })
  claim values_at(rows, row * layout.columns + column, 1).size == value_size
}

proof fn a_tile_has_its_size(layout: Layout, rows: [u8], tile: Int, count: Int) {
  require 0 <= tile,
    layout.width(tile) >= 0,
    0 <= count,
    count * layout.columns * value_size <= rows.size

  claim layout.tile(rows, tile, count).size == count * layout.width(tile) * value_size

  if count > 0 { a_tile_has_its_size(layout, rows, tile, count - 1) }
}

proof fn a_tile_holds_its_columns(
  layout: Layout,
  rows: [u8],
  tile: Int,
  count: Int,
  row: Int,
  column: Int,
) {
  require 0 <= tile, 0 <= row < count, 0 <= column < layout.width(tile)
  require count * layout.columns * value_size <= rows.size

  claim values_at(layout.tile(rows, tile, count), row * layout.width(tile) + column, 1)
    == values_at(rows, row * layout.columns + tile * layout.side + column, 1)

  a_tile_has_its_size(layout, rows, tile, count - 1)
  if row < count - 1 {
    a_tile_holds_its_columns(layout, rows, tile, count - 1, row, column)
  }
}
