import system { FakeDisk }

with Fs, Disk, FileInfo, FileControl = FakeDisk.new()

const header = `{"run":"a","issued":"2027-01-06T00:00:00Z","variables":["t"],"hours":[0,6],`
  + `"levels":[850],"latitudes":[10,-10],"longitudes":[0,180]}`

const values = "aaaabbbbccccddddeeeeffffgggghhhh"

fn open_bytes(contents: [u8]) -> RunFile {
  Fs.files["in"] = copy contents
  open("in")
}

// Returns the complaint about a good file with one part of its header replaced.
fn complaint(part: Str, replacement: Str) -> Text {
  _ = open_bytes("{header.replace(part, replacement)}\n{values}") catch e { return "{e}" }
  ""
}

test "rows are found by field and latitude" {
  input = open_bytes("{header}{each("\n", "\r\n")}{values}")
  expect input.grid.run == "a" and input.grid.field_count() == 2
  expect input.read_rows(0, 0, 2) == "aaaabbbbccccdddd".bytes
  expect input.read_rows(1, 1, 1) == "gggghhhh".bytes
}

test "a file has to have exactly the values that it describes" {
  expect open_bytes("{header}\n{values}!") fails BadInput.wrong_size(32, 33)
  expect open_bytes("{header}\n{values[4..]}") fails BadInput.wrong_size(32, 28)
  expect open_bytes(each("", header, "\0\0\0\n")) fails BadInput.no_header
}

test "a header that could put a value in two places is refused" {
  expect complaint("[0,180]", "[-180,180]").contains("must run east")
  expect complaint("[10,-10]", "[10,10]").contains("must only rise or only fall")
  expect complaint("[0,6]", "[6,6]").contains("must only rise or only fall")
  expect complaint(`["t"]`, `["t","t"]`).contains("can't have a name twice")
}

test "a header's names and numbers are checked" {
  expect complaint(`"a"`, each(`""`, `".."`, `"a/b"`, `"A"`)).contains("lower-case letters")
  expect complaint(`"t"`, `"t,u"`).contains("letters and digits")
  expect complaint("[10,-10]", each("[90.5,0]", "[0.0000001,0]")).contains("latitudes[0]")
  expect complaint("2027-01-06T00:00:00Z", "2027-02-30T00:00:00Z").contains("issued")
  expect complaint("levels", "heights").contains("the name at column 76 isn't allowed")
  expect complaint("[850]", "[]").contains("empty list")
}

test "a header whose size would overflow is refused" {
  numbers = List.filled_by(6000, i => "0.{i.zero_pad(4)}").join(",")
  names = List.filled_by(6000, i => "\"v{i}\"").join(",")
  var huge = header.replace(`["t"]`, "[{names}]")
  for axis in ["[0,6]", "[850]", "[10,-10]", "[0,180]"] { huge = huge.replace(axis, "[{numbers}]") }
  expect open_bytes("{huge}\n") fails BadInput.too_many_values
}

test "a damaged file is refused, or else all of its rows can be read" (position: u8, byte: u8) {
  var contents = concat([header, "\n", values])
  contents[Int(position) % contents.size] = byte
  input = open_bytes(contents) catch _ { return }
  for field in 0..input.grid.field_count() {
    _ = input.read_rows(field, 0, input.grid.latitudes.size)
  }
}

test "a file that's written while it's open is noticed" {
  input = open_bytes("{header}\n{values}")
  input.check_unchanged()
  Fs.time += 1_000_000_000
  io.open_to_write("in").write_at(header.size + 1, "zzzz")
  expect input.check_unchanged() fails BadInput.changed
}
