// Picks the columns of a box along the one axis that wraps around.
import ./axes { Coordinate, Margin }

// Degrees east. Two longitudes that differ by a whole turn, such as 190 and -170, are one meridian.
pub type Longitude = Coordinate where -360 <= it <= 360

const turn = 360_000_000  // in millionths of a degree, which are a Coordinate's units

// The meridians that are passed on the way east from `west` to `east`, including both. If `east` is
// a whole turn or more above `west`, as in -180:180, that's all of them.
pub data Arc { west: Longitude, east: Longitude }

pub Arc is Shown {
  fn text(self) -> Text { "{axes.written(@west)}:{axes.written(@east)}" }
}

pub Arc is FromText {
  misfit = "must be WEST:EAST, each from -360 to 360, with at most 6 decimal places"

  fn read(text: Str) -> Arc? {
    range = try axes.Range.read(text)
    Arc { west: try Longitude.of(range.from), east: try Longitude.of(range.to) }
  }
}

// Returns how far east of `from` the meridian `to` is, which is less than a turn.
fn distance_east(from: Longitude, to: Longitude) -> Int { (to.units - from.units).floor_mod(turn) }

fn Arc.width(self) -> Int {
  if @east.units - @west.units >= turn { turn } else { distance_east(@west, @east) }
}

// Moves the west edge west and the east edge east. If they meet, that's the whole globe.
pub fn widened(arc: Arc, margin: Margin) -> Arc {
  claim never panics

  // It adds just the meridians that are within the margin of an edge.
  claim every longitude: Longitude {
    is_on(result, longitude)
      == (is_on(arc, longitude)
        or unrolled(arc.west, longitude) - longitude.units <= margin.units
        or unrolled(longitude, arc.east) - arc.east.units <= margin.units)
  }

  // It starts at the moved west edge, even if it's the whole globe.
  claim (result.west.units + margin.units - arc.west.units) % 360_000_000 == 0

  // With no margin it has the same meridians, in the same order.
  claim every longitude: Longitude {
    if margin == 0 {
      is_on(result, longitude) == is_on(arc, longitude)
        and unrolled(longitude, result.west) - result.west.units
          == unrolled(longitude, arc.west) - arc.west.units
    }
  }

  // The west edge is named from -360 up to 0, so that an edge a turn east of it is a Longitude too.
  west = (arc.west.units - margin.units).floor_mod(turn) - turn
  width = min(arc.width() + 2 * margin.units, turn)
  Arc { west: Coordinate.units(west), east: Coordinate.units(west + width) }
}

// Returns true if the longitudes run east from the first, and stop before they're back at it.
pub fn runs_east(axis: [Longitude]) -> Bool {
  every i in 1..axis.size {
    distance_east(axis[0], axis[i - 1]) < distance_east(axis[0], axis[i])
  }
}

// Returns the positions of the longitudes that are on the arc, from west to east.
pub fn select(axis: [Longitude], arc: Arc) -> List<Int> {
  claim every at in result { 0 <= at < axis.size }

  // No column is missing or doubled, and none is outside the box.
  claim every at in 0..axis.size { result.has(at) == is_on(arc, axis[at]) }
  claim every i in 0..result.size {
    every j in 0..i { result[j] != result[i] }
  }

  // They go from west to east.
  claim every i in 1..result.size {
    unrolled(axis[result[i - 1]], arc.west) <= unrolled(axis[result[i]], arc.west)
  }

  // On an axis that a run may have, no two of them are one meridian.
  claim every i in 1..result.size {
    if runs_east(axis) {
      unrolled(axis[result[i - 1]], arc.west) < unrolled(axis[result[i]], arc.west)
    }
  } by {
    no_meridian_twice(axis, min(result[i - 1], result[i]), max(result[i - 1], result[i]))
  }

  var positions = List<Int>()
  for at, longitude in axis {
    if distance_east(arc.west, longitude) <= arc.width() { positions.push(at) }
  }

  positions.sort_by(at => distance_east(arc.west, axis[at]))
  positions
}

// The claims picture a map that repeats to the east and west. This is the first place on it, at or
// after `west`, where the meridian is drawn.
pub spec fn unrolled(longitude: Longitude, west: Longitude) -> Int {
  here = longitude.units
  if here - 720_000_000 >= west.units { return here - 720_000_000 }
  if here - 360_000_000 >= west.units { return here - 360_000_000 }
  if here >= west.units { return here }
  if here + 360_000_000 >= west.units { return here + 360_000_000 }
  here + 720_000_000
}

pub spec fn is_on(arc: Arc, longitude: Longitude) -> Bool {
  east_edge = if arc.east >= arc.west { arc.east.units } else { unrolled(arc.east, arc.west) }
  unrolled(longitude, arc.west) <= east_edge
}

// An axis that a run may have never names a meridian twice, as one with both 0 and 360 would.
pub proof fn no_meridian_twice(axis: [Longitude], first: Size, second: Size) {
  require runs_east(axis), first < second < axis.size

  claim (axis[second].units - axis[first].units) % 360_000_000 != 0
}

// A box never shrinks as its margin grows, as one would whose edges passed each other.
pub proof fn more_margin_loses_no_column(arc: Arc, less: Margin, more: Margin) {
  require less <= more

  claim every longitude: Longitude {
    if is_on(widened(arc, less), longitude) { is_on(widened(arc, more), longitude) }
  }
}
