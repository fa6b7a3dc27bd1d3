// Reads the part of a published run that a query asks for.
import ./axes { Coordinate, Latitude, Range }
import ./chunks { Band, Manifest, Tiling }
import ./grids { Grid, RunName, VariableName, value_size }
import ./longitudes { Arc }
import ./store { Problem, Run, Store }

// With no run, it asks for the latest. Any other part that's left out asks for all that the run
// has.
pub data Query {
  run: RunName?,
  variables: List<VariableName>,
  hours: Range?,
  levels: Range?,
  latitudes: Range?,
  longitudes: Arc?,
}

pub data Field { number: Int, variable: VariableName, hour: Coordinate, level: Coordinate }

// The run is chosen once, when this is made, so a publish can't change it partway through. `grid`
// has the slice's own points, while `rows` and `columns` are their positions in the run.
pub type Slice {
  pub readonly grid: Grid,
  run: Run,
  manifest: Manifest,
  fields: List<Field>,
  rows: List<Int>,
  columns: List<Int>,
}

pub fn open(store: Store, query: Query) -> Slice {
  // A slice comes from one run in the catalog: the one that's named, or else the latest.
  claim if succeeds {
    any Store.read_catalog(_) returned published {
      any chosen in published.entries {
        chosen.run == result.run.name
          and Run.published_manifest(result.run, chosen) returned _
          and if query.run is some(asked) {
            chosen.run == asked
          } else {
            every other in published.entries { other.issued <= chosen.issued }
          }
      }
    }
  }

  catalog = store.read_catalog()
  entry = if query.run is some(name) {
    catalog.find(name) else fail Problem.not_published(name)
  } else {
    catalog.latest() else fail Problem.nothing_published
  }

  run = store.run(entry.run)
  select(run, run.published_manifest(entry), query)
}

fn select(run: Run, take manifest: Manifest, query: Query) -> Slice {
  whole = manifest.grid
  for name in query.variables {
    if not whole.variables.has(name) { fail Problem.no_such_variable(run.name, name) }
  }

  hours = axes.select(whole.hours, query.hours)
  levels = axes.select(whole.levels, query.levels)
  rows = axes.select(whole.latitudes, query.latitudes)
  columns = if query.longitudes is some(arc) {
    longitudes.select(whole.longitudes, arc)
  } else {
    List.filled_by(whole.longitudes.size, at => at)
  }

  var variables = List<VariableName>(), fields = List<Field>()
  for at, variable in whole.variables {
    if not query.variables.is_empty() and not query.variables.has(variable) { continue }
    variables.push(variable)
    for hour in hours {
      for level in levels {
        number = whole.field_number(at, hour, level)
        fields.push(Field { number, variable, hour: whole.hours[hour], level: whole.levels[level] })
      }
    }
  }

  grid = Grid {
    run: whole.run,
    issued: whole.issued,
    variables,
    hours: hours.map(at => whole.hours[at]),
    levels: levels.map(at => whole.levels[at]),
    latitudes: rows.map(at => whole.latitudes[at]),
    longitudes: columns.map(at => whole.longitudes[at]),
  }

  Slice { grid, run, manifest, fields, rows, columns }
}

// Columns that are next to each other in one tile, so that a row of them is copied at once.
data Segment { tile: Int, from: Int, to: Int }

fn segments_of(columns: [Int], tiling: Tiling) -> List<Segment> {
  var segments = List<Segment>()
  for column in columns {
    (tile, offset) = (column / tiling.side, column % tiling.side)
    if segments.last() is some(last) and last.tile == tile and last.to == offset {
      segments[segments.size - 1].to += 1
    } else {
      segments.push(Segment { tile, from: offset, to: offset + 1 })
    }
  }

  segments
}

// Calls `handle` with the values of each row, in the order of the slice's grid. It reads only the
// chunks that the slice touches, and holds one band of them at a time.
pub fn Slice.each_row<E>(self, handle: fn(Field, Latitude, [u8]) fails E) {
  tiling = @manifest.tiling()
  segments = segments_of(@columns, tiling)
  var values = List<u8>()
  for field in @fields {
    for rows in @rows.chunks_by(row => row / tiling.side) {
      band = Band { field: field.number, index: rows[0] / tiling.side }
      chunks =
        segments.map(segment => @run.read_chunk(@manifest, tiling.number(band, segment.tile)))
      for row in rows {
        values.clear()
        for at, segment in segments {
          start = row % tiling.side * tiling.width(segment.tile)
          values.extend(
            chunks[at][(start + segment.from) * value_size..(start + segment.to) * value_size]
          )
        }

        handle(field, @manifest.grid.latitudes[row], values)
      }
    }
  }
}
