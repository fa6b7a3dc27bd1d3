// Cuts a run into chunks. Each field is cut into *bands* of rows, and each band into square
// *tiles*, which are smaller at the field's last rows and columns. A chunk is one tile's values.
import json { Json }
import xxh
import ./grids { Grid, value_size }
import ./layouts { Layout }
import ./run_files { RunFile }

pub type Side = Int where it >= 1

pub const default_side: Side = 256  // A whole chunk then takes 256 KiB.

pub data Tiling { fields: Size, rows: Size, columns: Size, side: Side }
pub data Band { field: Int, index: Int }

pub spec fn Tiling.layout(self) -> Layout {
  Layout { fields: @fields, rows: @rows, columns: @columns, side: @side }
}

pub fn Tiling.of(grid: Grid, side: Side) -> Tiling {
  claim result.layout() == Layout.of(grid, side)

  Tiling {
    fields: grid.field_count(),
    rows: grid.latitudes.size,
    columns: grid.longitudes.size,
    side,
  }
}

pub fn Tiling.bands_per_field(self) -> Int {
  claim result == @layout().bands()

  @rows.ceil_div(@side)
}

pub fn Tiling.tiles_per_band(self) -> Int {
  claim result == @layout().tiles()

  @columns.ceil_div(@side)
}

pub fn Tiling.height(self, band: Band) -> Int { min(@side, @rows - band.index * @side) }
pub fn Tiling.width(self, tile: Int) -> Int { min(@side, @columns - tile * @side) }

// Lists the bands in the order of their chunks' numbers.
pub fn Tiling.bands(self) -> List<Band> {
  spec per_field = @layout().bands()
  claim result.size == @fields * per_field
  claim every at, band in result {
    0 <= band.field < @fields
      and 0 <= band.index < per_field
      and at == band.field * per_field + band.index
  }

  var bands = List<Band>()
  for field in 0..@fields {
    for index in 0..@bands_per_field() { bands.push(Band { field, index }) }
  }

  bands
}

// Returns a chunk's number, which names its file and is its place in the manifest.
pub fn Tiling.number(self, band: Band, tile: Int) -> Int {
  claim result == @layout().number(band.field, band.index, tile)

  (band.field * @bands_per_field() + band.index) * @tiles_per_band() + tile
}

pub proof fn chunks_never_share_a_number(
  layout: Layout,
  a: Band,
  a_tile: Int,
  b: Band,
  b_tile: Int,
) {
  require 0 <= a.index < layout.bands(), 0 <= a_tile < layout.tiles()
  require 0 <= b.index < layout.bands(), 0 <= b_tile < layout.tiles()

  claim if layout.number(a.field, a.index, a_tile) == layout.number(b.field, b.index, b_tile) {
    a == b and a_tile == b_tile
  }
}

pub fn Tiling.read_band(self, input: RunFile, band: Band) -> List<u8> {
  proved require @layout() == Layout.of(input.grid, @side)
  proved require 0 <= band.field < @fields, 0 <= band.index < @layout().bands()
  claim if succeeds {
    result.size == @layout().height(band.index) * @columns * value_size
  }

  claim every values: List<u8> {
    if succeeds and input.holds(values) { result == @layout().band(values, band.field, band.index) }
  }

  input.read_rows(band.field, band.index * @side, @height(band))
}

// Returns one chunk of a band's rows.
pub fn Tiling.cut(self, rows: [u8], tile: Int) -> List<u8> {
  proved require 0 <= tile < @layout().tiles()
  claim result == @layout().tile(rows, tile, rows.size / (@columns * value_size))

  from = tile * @side * value_size
  to = from + @width(tile) * value_size
  var chunk = List<u8>()
  row_size = @columns * value_size
  for row in 0..rows.size / row_size {
    chunk.extend(rows[row * row_size + from..row * row_size + to])
  }

  chunk
}

pub fn checksum(bytes: [u8]) -> u64 { xxh.xxh64(bytes) }

// All that a reader needs to find a run's chunks, and to tell that they're the right ones.
pub data Manifest { grid: Grid, side: Side, checksums: List<u64> }

pub Manifest is Json { is_saved = true }

// Reads the whole input, and works out what its chunks will be.
pub fn Manifest.of(input: RunFile, side: Side) -> Manifest {
  claim never uses files except [files.read]
  claim if succeeds {
    result.grid == input.grid
      and result.side == side
      and result.checksums.size == result.layout().chunk_count()
  }

  claim every values: List<u8> {
    if succeeds and input.holds(values) { result.describes(values) }
  }

  tiling = Tiling.of(input.grid, side)
  spec layout = tiling.layout()
  var checksums = List<u64>()
  for at, band in tiling.bands() {
    invariant checksums.size == at * layout.tiles()
    invariant every values: List<u8> {
      if input.holds(values) { are_sums_of(checksums, layout, values) }
    }

    rows = tiling.read_band(input, band)
    for tile in 0..tiling.tiles_per_band() {
      invariant every values: List<u8> {
        if input.holds(values) { are_sums_of(checksums, layout, values) }
      }

      proof layouts.a_number_names_its_chunk(layout, band.field, band.index, tile)
      prove checksums.size == layout.number(band.field, band.index, tile)
      prove rows.size / (tiling.columns * value_size) == layout.height(band.index)
      checksums.push(checksum(tiling.cut(rows, tile)))
    }
  }

  Manifest { grid: input.grid, side, checksums }
}

// This is the checksum of the manifest as it's saved.
pub fn Manifest.fingerprint(self) -> u64 { checksum(json.encode(self)) }

pub proof fn a_manifest_reads_back(manifest: Manifest) {
  claim json.decode_saved<Manifest>(json.encode(manifest)) == manifest
}

pub fn Manifest.tiling(self) -> Tiling { Tiling.of(@grid, @side) }

pub spec fn Manifest.layout(self) -> Layout { Layout.of(@grid, @side) }

// True if it lists the checksums of the chunks that these values are cut into.
pub spec fn Manifest.describes(self, values: [u8]) -> Bool {
  @layout().fits(values)
    and @checksums.size == @layout().chunk_count()
    and are_sums_of(@checksums, @layout(), values)
}

spec fn are_sums_of(checksums: [u64], layout: Layout, values: [u8]) -> Bool {
  every number, sum in checksums { sum == xxh.xxh64_spec(layout.chunk(values, number), 0) }
}

// Returns true if it lists as many chunks as its grid is cut into.
pub fn Manifest.is_complete(self) -> Bool {
  claim if result { @checksums.size == @layout().chunk_count() }

  if @grid.byte_count() is none { return false }  // Counting its chunks could overflow.

  tiling = @tiling()
  @checksums.size == tiling.fields * tiling.bands_per_field() * tiling.tiles_per_band()
}

pub fn Manifest.matches(self, number: Int, chunk: [u8]) -> Bool {
  checksum(chunk) == @checksums[number]
}
