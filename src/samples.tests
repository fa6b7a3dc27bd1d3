// Makes run files for tests, straight from README.md's description of the format.

pub data Sample {
  run: Text = "a",
  issued: Text = "2027-01-06T00:00:00Z",
  variables: List<Text> = ["t"],
  hours: List<Int> = [0],
  levels: List<Int> = [850],
  latitudes: List<Int> = [10, 0, -10],
  longitudes: List<Int> = [-180, -60, 60],
  first_value: Int = 0,  // The values count up from this, so that no two points have the same.
  places: Int = 0,       // With 2, the coordinates are in hundredths, so 25 stands for 0.25.
}

// Writes a coordinate with as few digits as it takes, and without the program's Decimal.
pub fn Sample.spelled(self, coordinate: Int) -> Text {
  one = Int(10).pow(@places)
  whole = "{if coordinate < 0 { "-" } else { "" }}{coordinate.abs() / one}"
  if coordinate % one == 0 { return whole }

  var fraction = (coordinate.abs() % one).zero_pad(@places)
  while fraction.ends_with("0") { _ = fraction.pop() }
  "{whole}.{fraction}"
}

fn Sample.axis(self, coordinates: [Int]) -> Text {
  "[{coordinates.map(coordinate => @spelled(coordinate)).join(",")}]"
}

pub fn Sample.file(self) -> List<u8> {
  variables = @variables.map(name => "\"{name}\"").join(",")
  var file = concat([
    "\{\"run\":\"{@run}\",\"issued\":\"{@issued}\",\"variables\":[{variables}],",
    "\"hours\":{@axis(@hours)},\"levels\":{@axis(@levels)},",
    "\"latitudes\":{@axis(@latitudes)},\"longitudes\":{@axis(@longitudes)}}\n",
  ])

  fields = @variables.size * @hours.size * @levels.size
  for i in 0..fields * @latitudes.size * @longitudes.size {
    file.put_le32(F32(@first_value + i).bits())
  }

  file
}
