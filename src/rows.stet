// Puts a row of a slice together from the chunks that it crosses.
import ./chunks { Band, Tiling }
import ./grids { value_size }
import ./layouts { Layout }

// Columns that are next to each other in one tile, so that a row of them is copied at once.
pub data Segment { tile: Int, from: Int, to: Int }

spec fn Segment.fits(self, layout: Layout) -> Bool {
  0 <= @tile and 0 <= @from < @to <= layout.width(@tile)
}

spec fn columns_in(segments: [Segment], side: Int) -> [Int] {
  last = segments.last() else return []
  columns_in(segments[..segments.size - 1], side)
    + range_list(last.tile * side + last.from, last.tile * side + last.to)
}

pub fn segments_of(columns: [Int], tiling: Tiling) -> List<Segment> {
  proved require every column in columns { 0 <= column < tiling.columns }
  claim every segment in result { segment.fits(tiling.layout()) }
  claim columns_in(result, tiling.side) == columns

  var segments = List<Segment>()
  for column in columns {
    (tile, offset) = (column / tiling.side, column % tiling.side)
    if segments.last() is some(last) and last.tile == tile and last.to == offset {
      segments[segments.size - 1].to += 1
    } else {
      segments.push(Segment { tile, from: offset, to: offset + 1 })
    }
  }

  segments
}

// Sets `values` to the segments' parts of a row. `chunks` has the chunk that each of them is in.
pub fn copy_row(
  tiling: Tiling,
  segments: [Segment],
  chunks: [List<u8>],
  band: Band,
  row: Int,
  edit values: List<u8>,
) {
  spec layout = tiling.layout()
  proved require every segment in segments { segment.fits(layout) }
  proved require 0 <= band.field < tiling.fields,
    0 <= row < tiling.rows,
    band.index == row / tiling.side
  claim every ingested: List<u8> {
    if layout.fits(ingested) and are_cut_from(ingested, chunks, layout, band, segments) {
      values == layout.row(ingested, band.field, row, columns_in(segments, tiling.side))
    }
  }

  values.clear()
  for at, segment in segments {
    invariant every ingested: List<u8> {
      if layout.fits(ingested) and are_cut_from(ingested, chunks, layout, band, segments) {
        values == layout.row(ingested, band.field, row, columns_in(segments[..at], tiling.side))
      }
    }

    start = row % tiling.side * tiling.width(segment.tile)
    part = chunks[at][(start + segment.from) * value_size..(start + segment.to) * value_size]
    spec left = segment.tile * tiling.side
    prove every ingested: List<u8> {
      if layout.fits(ingested) and are_cut_from(ingested, chunks, layout, band, segments) {
        part == layout.row(
          ingested,
          band.field,
          row,
          range_list(left + segment.from, left + segment.to),
        )
      }
    } by {
      layouts.a_chunk_holds_neighbors(
        layout, ingested, band.field, row, segment.tile, segment.from, segment.to,
      )
    }

    values.extend(part)
  }
}

pub spec fn are_cut_from(
  ingested: [u8],
  chunks: [List<u8>],
  layout: Layout,
  band: Band,
  segments: [Segment],
) -> Bool {
  chunks.size == segments.size and every at, segment in segments {
    chunks[at] == layout.chunk(ingested, layout.number(band.field, band.index, segment.tile))
  }
}
