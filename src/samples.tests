// Makes run files for tests, straight from README.md's description of the format.

pub data Sample {
  run: Text = "a",
  issued: Text = "2027-01-06T00:00:00Z",
  variables: List<Text> = ["t"],
  hours: List<Int> = [0],
  levels: List<Int> = [850],
  latitudes: List<Int> = [10, 0, -10],
  longitudes: List<Int> = [-180, -60, 60],
  first_value: Int = 0,  // The values count up from this, so that no two points have the same.
}

pub fn Sample.file(self) -> List<u8> {
  variables = @variables.map(name => "\"{name}\"").join(",")
  var file = concat([
    "\{\"run\":\"{@run}\",\"issued\":\"{@issued}\",\"variables\":[{variables}],",
    "\"hours\":{@hours},\"levels\":{@levels},",
    "\"latitudes\":{@latitudes},\"longitudes\":{@longitudes}}\n",
  ])

  fields = @variables.size * @hours.size * @levels.size
  for i in 0..fields * @latitudes.size * @longitudes.size {
    file.put_le32(F32(@first_value + i).bits())
  }

  file
}
