// Reads the part of a published run that a query asks for.
import io
import xxh
import ./axes { Coordinate, Latitude, Range }
import ./chunks { Band, Manifest, Tiling, checksum }
import ./grids { Grid, RunName, VariableName, value_size }
import ./layouts { Layout }
import ./longitudes { Arc, Longitude }
import ./problems { Problem }
import ./rows { Segment, are_cut_from, copy_row, segments_of }
import ./store { Run, Store }

// With no run, it asks for the latest. Any other part that's left out asks for all that the run
// has.
pub data Query {
  run: RunName?,
  variables: List<VariableName>,
  hours: Range?,
  levels: Range?,
  latitudes: Range?,
  longitudes: Arc?,
}

pub data Field { number: Int, variable: VariableName, hour: Coordinate, level: Coordinate }

// The run is chosen once, when this is made, so a publish can't change it partway through. `grid`
// has the slice's own points, while `rows` and `columns` are their positions in the run.
pub type Slice {
  pub readonly grid: Grid,
  run: Run,
  hold: io.File?,  // Keeps a removal waiting. It's none if the run had lost all its chunks.
  manifest: Manifest,
  fields: List<Field>,
  rows: List<Int>,
  columns: List<Int>,
}
  // Each of the slice's fields, rows and columns stands for the run's that has the same labels.
  claim @fields.size == Layout.of(@grid, 1).fields
  claim every at, field in @fields {
    field.is_at(@grid, at) and field.is_at(@manifest.grid, field.number)
  }
  claim picks(@rows, @manifest.grid.latitudes, @grid.latitudes)
  claim picks(@columns, @manifest.grid.longitudes, @grid.longitudes)

// True if the grid's field with this number has the same variable, hour and level.
spec fn Field.is_at(self, grid: Grid, number: Int) -> Bool {
  (hours, levels) = (grid.hours.size, grid.levels.size)
  hours > 0
    and levels > 0
    and number >= 0
    and number / levels / hours < grid.variables.size
    and @variable == grid.variables[number / levels / hours]
    and @hour == grid.hours[number / levels % hours]
    and @level == grid.levels[number % levels]
}

spec fn picks<T: Exact + Equal>(positions: [Int], whole: [T], part: [T]) -> Bool {
  positions.size == part.size
    and every i, at in positions { 0 <= at < whole.size and whole[at] == part[i] }
}

// True if `part` has just the points of `whole` that the query asks for, each once.
pub spec fn Query.is_answered_by(self, whole: Grid, part: Grid) -> Bool {
  part.run == whole.run
    and part.issued == whole.issued
    and part.variables
      == whole.variables.filter(name => @variables.is_empty() or @variables.has(name))
    and part.hours == whole.hours.filter(hour => axes.is_wanted(hour, @hours))
    and part.levels == whole.levels.filter(level => axes.is_wanted(level, @levels))
    and part.latitudes == whole.latitudes.filter(latitude => axes.is_wanted(latitude, @latitudes))
    and if @longitudes is some(arc) {
      is_box(arc, whole.longitudes, part.longitudes)
    } else {
      part.longitudes == whole.longitudes
    }
}

spec fn is_box(arc: Arc, whole: [Longitude], part: [Longitude]) -> Bool {
  (every longitude in part { whole.has(longitude) and longitudes.is_on(arc, longitude) })
    and (every longitude in whole { part.has(longitude) or not longitudes.is_on(arc, longitude) })
    and every i in 1..part.size {
      longitudes.unrolled(part[i - 1], arc.west) < longitudes.unrolled(part[i], arc.west)
    }
}

pub fn open(store: Store, query: Query) -> Slice {
  // A slice comes from one run in the catalog: the one that's named, or else the latest. It reads
  // through the manifest that has that entry's fingerprint, and has the points that were asked for.
  claim if succeeds {
    any Store.read_catalog(from) returned published {
      from == store and any chosen in published.entries {
        result.run == store.run(chosen.run)
          and result.grid.run == chosen.run
          and result.run.has_read(result.manifest, chosen.fingerprint)
          and query.is_answered_by(result.manifest.grid, result.grid)
          and if query.run is some(asked) {
            chosen.run == asked
          } else {
            every other in published.entries { other.issued <= chosen.issued }
          }
      }
    }
  }

  loop {
    catalog = store.read_catalog()
    entry = if query.run is some(name) {
      if catalog.is_removed(name) { fail Problem.removed(name) }
      catalog.find(name) else fail Problem.not_published(name)
    } else {
      catalog.latest() else fail Problem.nothing_published
    }

    // A removal that came before the hold didn't wait for it, so the choice is made again.
    run = store.run(entry.run)
    hold = run.hold()
    if store.read_catalog().removals == catalog.removals {
      return select(run, hold, run.published_manifest(entry), query)
    }
  }
}

fn select(run: Run, take hold: io.File?, take manifest: Manifest, query: Query) -> Slice {
  claim succeeds == every name in query.variables { manifest.grid.variables.has(name) }
  claim if succeeds {
    result.run == run
      and result.manifest == manifest
      and query.is_answered_by(manifest.grid, result.grid)
  }

  whole = manifest.grid
  for name in query.variables {
    if not whole.variables.has(name) { fail Problem.no_such_variable(run.name, name) }
  }

  hours = axes.select(whole.hours, query.hours)
  levels = axes.select(whole.levels, query.levels)
  rows = axes.select(whole.latitudes, query.latitudes)
  columns = if query.longitudes is some(arc) {
    longitudes.select(whole.longitudes, arc)
  } else {
    List.filled_by(whole.longitudes.size, at => at)
  }

  var variables = List<Int>()
  for at, name in whole.variables {
    invariant variables.map(v => whole.variables[v]) == whole.variables[..at].filter(
      each => query.variables.is_empty() or query.variables.has(each)
    )

    if query.variables.is_empty() or query.variables.has(name) { variables.push(at) }
  }

  grid = Grid {
    run: whole.run,
    issued: whole.issued,
    variables: variables.map(at => whole.variables[at]),
    hours: hours.map(at => whole.hours[at]),
    levels: levels.map(at => whole.levels[at]),
    latitudes: rows.map(at => whole.latitudes[at]),
    longitudes: columns.map(at => whole.longitudes[at]),
  }

  fields = fields_of(whole, variables, hours, levels, proof_only(grid))
  Slice { grid, run, hold, manifest, fields, rows, columns }
}

// Lists a field for every choice of one position from each list, in the order of `part`.
fn fields_of(
  whole: Grid,
  variables: [Int],
  hours: [Int],
  levels: [Int],
  part: ProofOnly<Grid>,
) -> List<Field> {
  proved require picks(variables, whole.variables, part.variables)
  proved require picks(hours, whole.hours, part.hours), picks(levels, whole.levels, part.levels)
  claim result.size == variables.size * hours.size * levels.size
  claim every at, field in result { field.is_at(part, at) and field.is_at(whole, field.number) }

  var fields = List<Field>()
  for v, variable in variables {
    for h, hour in hours {
      for l, level in levels {
        invariant fields.size == (v * hours.size + h) * levels.size + l

        field = Field {
          number: whole.field_number(variable, hour, level),
          variable: whole.variables[variable],
          hour: whole.hours[hour],
          level: whole.levels[level],
        }

        proof fields_go_in_order(field, part, v, h, l)
        proof fields_go_in_order(field, whole, variable, hour, level)
        fields.push(field)
      }
    }
  }

  fields
}

proof fn fields_go_in_order(field: Field, grid: Grid, variable: Int, hour: Int, level: Int) {
  require grid.variables.get(variable) == field.variable
  require grid.hours.get(hour) == field.hour, grid.levels.get(level) == field.level

  claim field.is_at(grid, (variable * grid.hours.size + hour) * grid.levels.size + level)
}

// Calls `handle` with the values of each row, in the order of the slice's grid. It reads only the
// chunks that the slice touches, and holds one band of them at a time.
pub fn Slice.each_row<E>(self, handle: fn(Field, Latitude, [u8]) fails E) {
  // No row is missing, doubled or out of order.
  claim if succeeds { hand_over.calls.size == @fields.size * @rows.size }
  claim before hand_over(field, latitude, values, _) {
    done = hand_over.calls.size
    done < @fields.size * @rows.size
      and field == @fields[done / @rows.size]
      and latitude == @grid.latitudes[done % @rows.size]
      // Each value is the one that was ingested for its point.
      and every ingested: List<u8> {
        if @manifest.describes(ingested) and has_no_false_match(@manifest, ingested) {
          values
            == @manifest.layout().row(ingested, field.number, @rows[done % @rows.size], @columns)
        }
      }
  }

  tiling = @manifest.tiling()
  segments = segments_of(@columns, tiling)
  var values = List<u8>(), chunks = List<List<u8>>()
  for f, field in @fields {
    invariant hand_over.calls.size == f * @rows.size

    for at, row in @rows {
      invariant hand_over.calls.size == f * @rows.size + at
      invariant every ingested: List<u8> {
        if at > 0 and @manifest.describes(ingested) and has_no_false_match(@manifest, ingested) {
          are_cut_from(
            ingested,
            chunks,
            @manifest.layout(),
            Band { field: field.number, index: @rows[at - 1] / tiling.side },
            segments,
          )
        }
      }

      band = Band { field: field.number, index: row / tiling.side }
      if at == 0 or @rows[at - 1] / tiling.side != band.index {
        @read_chunks(tiling, band, segments, edit chunks)
      }

      copy_row(tiling, segments, chunks, band, row, edit values)
      proof layouts.divides_back(f, @rows.size, at)
      hand_over(field, @manifest.grid.latitudes[row], values, handle)
    }
  }
}

// A claim can't name the calls of `handle` itself, so they all go through this.
fn hand_over<E>(
  field: Field,
  latitude: Latitude,
  values: [u8],
  handle: fn(Field, Latitude, [u8]) fails E,
) {
  handle(field, latitude, values)
}

// True unless a chunk was read that has the right checksum by chance, and the wrong bytes.
spec fn has_no_false_match(manifest: Manifest, ingested: [u8]) -> Bool {
  every Run.read_chunk(_, _, number) returned chunk {
    right = manifest.layout().chunk(ingested, number)
    chunk == right or checksum(chunk) != xxh.xxh64_spec(right, 0)
  }
}

// Sets `chunks` to the one that each segment is in.
fn Slice.read_chunks(
  self,
  tiling: Tiling,
  band: Band,
  segments: [Segment],
  edit chunks: List<List<u8>>,
) {
  spec layout = @manifest.layout()
  proved require tiling.layout() == layout
  claim every ingested: List<u8> {
    if succeeds and @manifest.describes(ingested) and has_no_false_match(@manifest, ingested) {
      are_cut_from(ingested, chunks, layout, band, segments)
    }
  }

  chunks.clear()
  for segment in segments {
    // With no hold, a chunk that has been mended since could be deleted at any moment.
    number = tiling.number(band, segment.tile)
    if @hold is none { fail Problem.damaged_chunk(@run.name, number) }
    chunks.push(@run.read_chunk(@manifest, number))
  }
}
