// Reads a run file, which is a Grid as one line of JSON followed by all of its values.
import io
import json
import system
import ./grids { Grid, value_size }
import ./layouts { Layout }

pub type RunFile { pub readonly grid: Grid, file: io.File, opened_as: io.Stat, values_at: Int }

pub type BadInput =
  | no_header
  | bad_header(json.Error)
  | no_values
  | too_many_values
  | wrong_size(expected: Int, found: Int)
  | changed

pub BadInput is Shown {
  fn text(self) -> LogLine {
    match self {
      :no_header => "the input doesn't begin with a line of JSON"
      :bad_header(reason) => "the input's header is wrong: {reason}"
      :no_values => "the input's header has an empty list"
      :too_many_values => "the input's header describes more values than a file can hold"
      :wrong_size(expected, found) =>
        "the input has {found} bytes of values, but its header describes {expected}"
      :changed => "the input changed while it was being read"
    }
  }
}

// Fails unless the file has exactly the values that its header describes.
pub fn open(path: Path) -> RunFile {
  file = io.open(path)
  opened_as = file.stat()
  if opened_as.kind is not :file { fail file.error(:not_file) }

  header = read_header(file)
  grid = json.decode_strict<Grid>(header) catch e { fail BadInput.bad_header(e) }
  expected = grid.byte_count() else fail BadInput.too_many_values
  if expected == 0 { fail BadInput.no_values }

  found = file.size() - header.size
  if found != expected { fail BadInput.wrong_size(expected, found) }
  RunFile { grid, file, opened_as, values_at: header.size }
}

// Returns the first line, with its newline. It gives up at a zero byte, which JSON never has, so
// that a huge file of bare values isn't read into memory.
fn read_header(file: io.File) -> List<u8> {
  var header = List<u8>(), at: Size = 0
  while file.next_at(edit at) is some(piece) {
    (line, rest) = piece.cut('\n')
    if line.has(0) { break }
    header.extend(line)
    if rest is not none { return header + ['\n'] }
  }

  fail BadInput.no_header
}

// True if there's a value here for each point, and every read so far has found them after the
// file's header.
pub spec fn RunFile.holds(self, values: [u8]) -> Bool {
  Layout.of(@grid, 1).fits(values) and every io.File.read_exact(file, at, _) returned got {
    if file.name == @file.name and at >= @values_at and got is some(bytes) {
      appears_at(values, bytes, at - @values_at)
    }
  }
}

// Returns `count` whole rows of a field.
pub fn RunFile.read_rows(self, field: Int, first_row: Int, count: Int) -> List<u8> {
  proved require field >= 0, first_row >= 0

  spec columns = @grid.longitudes.size
  spec first = (field * @grid.latitudes.size + first_row) * columns
  claim if succeeds { result.size == count * columns * value_size }
  claim every values: List<u8> {
    if succeeds and @holds(values) { result == layouts.values_at(values, first, count * columns) }
  }

  row_size = @grid.longitudes.size * value_size
  at = @values_at + (field * @grid.latitudes.size + first_row) * row_size
  @file.read_exact(at, count * row_size) else fail BadInput.changed
}

// Fails if the file was written since it was opened, as what was read may then be part old and
// part new.
pub fn RunFile.check_unchanged(self) {
  if @file.stat() != @opened_as { fail BadInput.changed }
}
