const from_greenwich: List<Longitude> = [0, 60, 120, 180, 240, 300]
const from_date_line: List<Longitude> = [-180, -120, -60, 0, 60, 120]
const pacific: List<Longitude> = [160, 170, 180, -170, -160]

fn inside(axis: [Longitude], arc: Str) -> Text {
  positions = select(axis, Arc.read(arc) else panic("that's an arc"))
  positions.map(at => axes.written(axis[at])).join(" ")
}

test "a box crosses the date line, however the run and the box name their longitudes" {
  arc = each("120:-120", "120:240", "-240:-120", "119.5:-60.000001")
  expect inside(from_greenwich, arc) == "120 180 240"
  expect inside(from_date_line, arc) == "120 -180 -120"
}

test "a box crosses Greenwich" {
  expect inside(from_greenwich, each("-60:60", "300:60")) == "300 0 60"
  expect inside(from_date_line, each("-60:60", "300:60")) == "-60 0 60"
}

test "a box around the globe has each meridian once, starting at its west edge" {
  expect inside(from_greenwich, each("-180:180", "-180:360")) == "180 240 300 0 60 120"
  expect inside(from_date_line, "0:360") == "0 60 120 -180 -120 -60"
  expect inside(from_greenwich, "70:65") == "120 180 240 300 0 60"
}

test "a box with no width has one meridian at most" {
  expect inside(from_date_line, each("180", "-180", "180:-180")) == "-180"
  expect inside(from_date_line, "179.999999") == ""
}

test "a box may meet both ends of a regional run, or miss it" {
  expect inside(pacific, "-165:165") == "-160 160"
  expect inside(pacific, "0:90") == ""
}

fn inside_margin(axis: [Longitude], arc: Str, margin: Margin) -> Text {
  inside(axis, "{widened(Arc.read(arc) else panic("that's an arc"), margin)}")
}

test "a margin crosses the date line or Greenwich, even beyond -360 or 360" {
  expect inside_margin(from_date_line, each("180", "-180", "180:-180"), 60) == "120 -180 -120"
  greenwich = each("0", "360", "-360", "360:0", "360:-360")
  expect inside_margin(from_greenwich, greenwich, 60) == "300 0 60"
  expect inside_margin(from_greenwich, greenwich, 59.999999) == "0"
}

test "edges that meet or pass give each meridian once, starting at the moved west edge" {
  expect inside_margin(from_greenwich, "0", 179.999999) == "240 300 0 60 120"
  expect inside_margin(from_greenwich, "0", 180) == "180 240 300 0 60 120"
  expect inside_margin(from_greenwich, "65:55", 4.999999) == "120 180 240 300 0"
  expect inside_margin(from_greenwich, "65:55", each(5, 6)) == "60 120 180 240 300 0"
  expect inside_margin(from_greenwich, each("0:360", "-360:360"), 60) == "300 0 60 120 180 240"
}

test "a margin may reach a regional run from outside it, at one end or both" {
  expect inside_margin(pacific, "150", 10) == "160"
  expect inside_margin(pacific, "-150:150", 10) == "-160 160"
}

test "an axis runs east for less than a turn" {
  expect runs_east(from_greenwich) and runs_east(from_date_line) and runs_east(pacific)
  expect not runs_east([-180, 0, 180])
  expect not runs_east([0, 120, 240, 360])
  expect not runs_east([20, 10, 0])
}

test "an arc's ends are within a turn of Greenwich" {
  expect Arc.read(each("0:360.000001", "-361:0", "east")) is none
}
