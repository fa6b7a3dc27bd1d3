// Writes a slice out.
import io
import json
import ./axes { written }
import ./grids { value_size }
import ./slices { Slice }

// `grid` is the format of a run file.
pub type Format = csv | grid

pub fn print(slice: Slice, format: Format) {
  // A slice that stopped halfway could pass for a whole one, so find any damage before printing.
  slice.each_row((_, _, _) => {})

  io.with_stdout(add => match format {
    :csv => write_csv(slice, add)
    :grid => write_grid(slice, add)
  })
}

fn write_grid(slice: Slice, add: fn([u8]) fails io.Error) {
  add("{json.encode(slice.grid)}\n")
  slice.each_row((_, _, values) => add(values))
}

// No cell needs quotes, since names can't have commas or quotes in them.
fn write_csv(slice: Slice, add: fn([u8]) fails io.Error) {
  add("run,variable,hour,level,latitude,longitude,value\n")
  longitudes = slice.grid.longitudes.map(longitude => written(longitude))
  var lines = ""
  slice.each_row((field, latitude, values) => {
    start = "{slice.grid.run},{field.variable},{written(field.hour)},{written(field.level)},"
      + written(latitude)
    lines.clear()
    for at, longitude in longitudes {
      lines.add("{start},{longitude},{F32.from_bits(values.load_le32(at * value_size))}\n")
    }

    add(lines)
  })
}
