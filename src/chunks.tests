import system { FakeDisk }
import ./run_files

with Fs, Disk, FileInfo, FileControl = FakeDisk.new()

// A field of three rows and three columns, where each letter stands for one value.
fn letters_run() -> RunFile {
  header = `{"run":"a","issued":"2027-01-06T00:00:00Z","variables":["t"],"hours":[0],`
    + `"levels":[850],"latitudes":[10,0,-10],"longitudes":[0,120,240]}`
  Fs.files["in"] = concat([header, "\n", values("abc" + "def" + "ghi")])
  run_files.open("in")
}

fn values(letters: Str) -> List<u8> { letters.bytes.flat_map(letter => List.filled(4, letter)) }

test "the chunks at a field's edges are smaller" {
  expected = ["abde", "cf", "gh", "i"].map(letters => checksum(values(letters)))
  expect Manifest.of(letters_run(), 2).checksums == expected
}

test "a field that fits in a tile is one chunk" {
  manifest = Manifest.of(letters_run(), each(3, default_side, Int.max_value()))
  expect manifest.checksums.size == 1 and manifest.matches(0, values("abcdefghi"))
  expect not manifest.matches(0, values(each("abcdefgh", "abcdefghj", "")))
}

type Few = Int where 1 <= it <= 6

test "the chunks are numbered in order, and hold as many values as the run" (
  fields: Few,
  rows: Few,
  columns: Few,
  side: Few,
) {
  tiling = Tiling { fields, rows, columns, side }
  var next = 0, value_count = 0
  for band in tiling.bands() {
    for tile in 0..tiling.tiles_per_band() {
      expect tiling.number(band, tile) == next
      next += 1
      value_count += tiling.height(band) * tiling.width(tile)
    }
  }

  expect value_count == fields * rows * columns
}
