// Compares slices with a plain model, which shares no code with the program.
import server/scenarios { write_file }
import ../main { bytes_of, csv_header, output_of, publish_sample, with_tool }
import ../samples { Sample }

type Variable = t | wind | rain
type Variables = List<Variable> where it.size <= 4
type Few = Int where 1 <= it <= 4
type Step = Int where -12 <= it <= 12
type ColumnCount = Int where 1 <= it <= 6

fn is_between(value: Int, a: Int, b: Int) -> Bool { a <= value <= b or b <= value <= a }

// Walks east a degree at a time, and lists the columns that it passes.
fn columns_passed(longitudes: [Int], west: Int, east: Int, margin: Int = 0) -> List<Int> {
  var passed = List<Int>()
  for degree in west - margin..west - margin + 360 {
    for column, longitude in longitudes {
      if (longitude - degree) % 360 == 0 { passed.push(column) }
    }

    // The walk ends `margin` degrees after it has crossed the box.
    behind = degree - margin
    if east - west < 360 and behind >= west and (east - behind) % 360 == 0 { break }
  }

  passed
}

// Columns are 60 degrees apart and a Step is 30, so half of the boxes' edges are on a column.
data Shape {
  hours: Few,
  levels: Few,
  rows: Few,
  columns: ColumnCount,
  first_column: Step,
  is_signed: Bool,
  is_north_first: Bool,
}

fn Shape.sample(self) -> Sample {
  seam = if @is_signed { -180 } else { 0 }
  Sample {
    variables: Variable.all.map(variable => "{variable.name}"),
    hours: List.filled_by(@hours, i => i + 1),
    levels: List.filled_by(@levels, i => 4 - i),
    latitudes: List.filled_by(@rows, i => if @is_north_first { 2 - i } else { i - 1 }),
    longitudes: List.filled_by(@columns, i => (@first_column * 30 + i * 60).floor_mod(360) + seam),
  }
}

test "a slice matches a plain model, whatever the grid, the tiles and the box" (
  shape: Shape,
  tile: Few,
  variables: Variables,
  ends: [Few; 6],
  west: Step,
  east: Step,
) with scenarios {
  sample = shape.sample()
  [early, late, low, high, south, north] = ends
  var expected: Text = csv_header, row_start = 0
  for variable in sample.variables {
    for hour in sample.hours {
      for level in sample.levels {
        for latitude in sample.latitudes {
          is_wanted = (variables.is_empty() or variables.any(asked => asked.name == variable))
            and is_between(hour, early, late)
            and is_between(level, low, high)
            and is_between(latitude, south - 2, north - 2)
          if is_wanted {
            for column in columns_passed(sample.longitudes, west * 30, east * 30) {
              point = "{hour},{level},{latitude},{sample.longitudes[column]}"
              expected.add("a,{variable},{point},{row_start + column}\n")
            }
          }

          row_start += shape.columns
        }
      }
    }
  }

  with_tool(() => {
    publish_sample(sample, tile)
    query = "--hours {early}:{late} --levels {low}:{high} --lat {south - 2}:{north - 2}"
      + " --lon {west * 30}:{east * 30}"
      + variables.map(variable => " --variable {variable.name}").join("")
    expect output_of("s slice {query}") == expected
  })
}

test "every box of whole Steps has the model's points" with scenarios {
  longitudes: List<Int> = if each(true, false) {
    [-180, -120, -60, 0, 60, 120]
  } else {
    [0, 60, 120, 180, 240, 300]
  }

  west = each(-12..=12) * 30
  with_tool(() => {
    publish_sample(Sample { latitudes: [0], longitudes }, 4)
    for east in -360..=360 by 30 {
      lines =
        columns_passed(longitudes, west, east).map(at => "a,t,0,850,0,{longitudes[at]},{at}\n")
      expect output_of("s slice --lon {west}:{east}") == csv_header + lines.join("")
    }
  })
}

type LatitudeStep = Int where -3 <= it <= 3
type MarginStep = Int where 0 <= it <= 6

test "a slice with a margin matches a plain model, in both formats" (
  shape: Shape,
  tile: Few,
  ends: [LatitudeStep; 2],
  west: Step,
  east: Step,
  steps: MarginStep,
) with scenarios {
  latitudes = List.filled_by(7, i => if shape.is_north_first { 90 - i * 30 } else { i * 30 - 90 })
  sample = Sample { latitudes, longitudes: shape.sample().longitudes }
  (from, to, margin) = (ends[0] * 30, ends[1] * 30, steps * 30)
  var expected: Text = csv_header
  for row, latitude in latitudes {
    distance_to_edge = min((latitude - from).abs(), (latitude - to).abs())
    if is_between(latitude, from, to) or distance_to_edge <= margin {
      for column in columns_passed(sample.longitudes, west * 30, east * 30, margin) {
        point = "{latitude},{sample.longitudes[column]}"
        expected.add("a,t,0,850,{point},{row * shape.columns + column}\n")
      }
    }
  }

  with_tool(() => {
    publish_sample(sample, tile)
    query = "s slice --lat {from}:{to} --lon {west * 30}:{east * 30} --margin {margin}"
    expect output_of(query) == expected

    // An ingest takes only a run file that has points.
    if expected != csv_header {
      write_file("part.grid", bytes_of("{query} --format grid"))
      _ = output_of("copy ingest part.grid")
      _ = output_of("copy publish a")
      expect output_of("copy slice") == expected
    }
  })
}
