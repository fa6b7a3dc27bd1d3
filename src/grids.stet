// Describes a run: its name, and the points that it has a value for.
import json { Json }
import ./axes { Coordinate, Latitude }
import ./longitudes { Longitude }

pub const value_size = 4  // Each value is a little-endian 32-bit float.

const punctuation = ascii_set("._-")

// A run's name is also a folder's. It has no capitals because some disks ignore case, and two runs
// would then share their files.
pub type RunName = Text
  where is_name(it) and it == it.lower_ascii(),
    "must be lower-case letters and digits, which may be followed by . _ and -"

pub type VariableName = Text
  where is_name(it), "must be letters and digits, which may be followed by . _ and -"

type Variables = List<VariableName> where Set.of(it).size == it.size, "can't have a name twice"
type Axis = List<Coordinate> where axes.is_one_way(it), "must only rise or only fall"
type Latitudes = List<Latitude> where axes.is_one_way(it), "must only rise or only fall"

type Longitudes = List<Longitude>
  where longitudes.runs_east(it), "must run east, and stop before they reach the first again"

// The values are ordered by these five axes, and the last changes fastest. A *field* is the values
// of one variable at one hour and level. It has a row for each latitude.
pub data Grid {
  run: RunName,
  issued: Moment,
  variables: Variables,
  hours: Axis,  // after `issued`
  levels: Axis,
  latitudes: Latitudes,
  longitudes: Longitudes,
}

pub Grid is Json

fn is_name(text: Str) -> Bool {
  text.get(0) is some(first)
    and not punctuation.has(first)
    and text.bytes.all(byte => byte.is_letter() or byte.is_digit() or punctuation.has(byte))
}

// Returns the number of bytes that the values take, or none if that's too large for an Int.
pub fn Grid.byte_count(self) -> Int? {
  var total = value_size
  for size in [@variables.size, @hours.size, @levels.size, @latitudes.size, @longitudes.size] {
    total = try total.checked_mul(size)
  }

  total
}

pub fn Grid.field_count(self) -> Int { @variables.size * @hours.size * @levels.size }

// Takes a position on each of the first three axes.
pub fn Grid.field_number(self, variable: Int, hour: Int, level: Int) -> Int {
  (variable * @hours.size + hour) * @levels.size + level
}
