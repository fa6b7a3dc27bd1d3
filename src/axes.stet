// Picks positions along the axes that don't wrap around: hours, levels and latitudes.

// Coordinates are exact, so that a point on the edge of a box is never lost to rounding.
pub type Coordinate = Decimal(6)
pub type Latitude = Coordinate where -90 <= it <= 90

// The degrees that a box is widened by, on each side.
pub type Margin = Coordinate where 0 <= it <= 180

// Both ends are included. They may come in either order, as pressure levels often do.
pub data Range { from: Coordinate, to: Coordinate }

pub type LatitudeRange = Range
  where -90 <= it.from <= 90 and -90 <= it.to <= 90, "must be from -90 to 90"

pub Range is Shown {
  fn text(self) -> Text { "{written(@from)}:{written(@to)}" }
}

pub Range is FromText {
  misfit = "must be a number or two with a colon between, with at most 6 decimal places"

  fn read(text: Str) -> Range? {
    (from, to) = text.cut(':')
    Range { from: try Coordinate.read(from), to: try Coordinate.read(to else from) }
  }
}

pub fn written(coordinate: Coordinate) -> Text { coordinate.text().without_trailing_zeros() }

// Returns true if the coordinates only rise or only fall, so that none is there twice.
pub fn is_one_way(axis: [Coordinate]) -> Bool {
  (every i in 1..axis.size { axis[i - 1] < axis[i] })
    or (every i in 1..axis.size { axis[i - 1] > axis[i] })
}

// Moves the southern edge south and the northern edge north, as far as the poles.
pub fn widened(range: LatitudeRange, margin: Margin) -> LatitudeRange {
  claim never panics

  // It adds just the latitudes that are within the margin of an edge.
  claim every latitude: Latitude {
    is_wanted(latitude, result)
      == (is_wanted(latitude, range)
        or -margin <= latitude - range.from <= margin
        or -margin <= latitude - range.to <= margin)
  }

  (south, north) = (min(range.from, range.to), max(range.from, range.to))
  Range { from: max(south - margin, -90), to: min(north + margin, 90) }
}

// Returns the positions whose coordinates are in the range, or all of them if there's no range.
pub fn select(axis: [Coordinate], range: Range?) -> List<Int> {
  claim every at in result { 0 <= at < axis.size }
  claim every i in 1..result.size { result[i - 1] < result[i] }
  claim every at in 0..axis.size { result.has(at) == is_wanted(axis[at], range) }
  claim result.map(at => axis[at]) == axis.filter(coordinate => is_wanted(coordinate, range))

  var positions = List<Int>()
  for at, coordinate in axis {
    if range is some(r) and not (min(r.from, r.to) <= coordinate <= max(r.from, r.to)) { continue }
    positions.push(at)
  }

  positions
}

pub spec fn is_wanted(coordinate: Coordinate, range: Range?) -> Bool {
  ends = range else return true
  ends.from <= coordinate <= ends.to or ends.to <= coordinate <= ends.from
}

pub proof fn more_margin_loses_no_row(range: LatitudeRange, less: Margin, more: Margin) {
  require less <= more

  claim every latitude: Latitude {
    if is_wanted(latitude, widened(range, less)) { is_wanted(latitude, widened(range, more)) }
  }
}
