// A slice has exactly the points in its box, with the values that were ingested, or else it fails.
import server/scenarios { CommandResult, read_file_bytes, run_command, write_file }
import ../main {
  bytes_of, csv_header, damage, delete_by_hand, files_in, ingest_a, output_of, publish_sample,
  refusal, with_tool,
}
import ../samples { Sample }

test "a slice comes from the named run or the latest, and never an unpublished one" with scenarios {
  with_tool(() => {
    _ = output_of(ingest_a)
    expect run_command("s slice") == refusal("no run has been published")
    expect run_command("s slice --run a") == refusal("no published run is named a")
    publish_sample(Sample { run: "new", issued: "2027-01-05T12:00:00Z", first_value: 100 })
    publish_sample(Sample { run: "old", issued: "2027-01-05T06:00:00Z", first_value: 200 })
    corner = "s slice --lat 10 --lon 180"
    expect output_of(corner) == csv_header + "new,t,0,850,10,-180,100\n"
    expect output_of("{corner} --run old") == csv_header + "old,t,0,850,10,-180,200\n"
  })
}

test "a slice runs west to east across the date line" with scenarios {
  with_tool(() => {
    publish_sample(Sample { variables: ["t", "wind"], hours: [0, 6], levels: [850, 500] })
    expect output_of("s slice --variable wind --hours 1:9 --levels 850 --lat -10:0 --lon 60:-170")
      == csv_header
        + "a,wind,6,850,0,60,59\na,wind,6,850,0,-180,57\n"
        + "a,wind,6,850,-10,60,62\na,wind,6,850,-10,-180,60\n"
    expect output_of("s slice {each("--hours 1:5", "--levels 1", "--lat 1:9", "--lon 0:1")}")
      == csv_header
    expect run_command("s slice --variable rain") == refusal("run a has no variable rain")
  })
}

test "a repeated --variable gives each one once, in the run's order" with scenarios {
  with_tool(() => {
    publish_sample(Sample { variables: ["wind", "t", "rain"], latitudes: [0], longitudes: [0] })
    names = each("wind rain", "rain wind", "rain wind rain")
    query = names.words().map(name => "--variable {name}").join(" ")
    expect output_of("s slice {query}") == csv_header + "a,wind,0,850,0,0,0\na,rain,0,850,0,0,2\n"
    expect run_command("s slice {query} --variable snow") == refusal("run a has no variable snow")
  })
}

test "any other option is refused if it's repeated" with scenarios {
  with_tool(() => {
    publish_sample(Sample { hours: [0, 6], levels: [850, 500] })
    (option, first, second) = each(
      ("--lon", "60:180", "-180:-60"),
      ("--lat", "0", "10"),
      ("--hours", "0", "6"),
      ("--levels", "850", "500"),
      ("--run", "b", "a"),
      ("--margin", "0", "1"),
    )

    expect run_command("s slice {option} {first} {option} {second}") == CommandResult {
      exit_code: 2,
      stderr: "gridstore: {option} was given twice (see --help)\n",
    }
  })
}

test "a quarter-degree slice names each point in full" with scenarios {
  with_tool(() => {
    publish_sample(Sample {
      places: 3,
      hours: [0, 1_500],
      levels: [995],
      latitudes: [250, -250, -10_050],
      longitudes: [-180_000, -179_750, -179_500, -250, 179_250, 179_500, 179_750],
    })

    expect output_of("s slice --hours 1.5 --lat -0.25:0.249999 --lon 179.5:-179.75")
      == csv_header
        + "a,t,1.5,0.995,-0.25,179.5,33\na,t,1.5,0.995,-0.25,179.75,34\n"
        + "a,t,1.5,0.995,-0.25,-180,28\na,t,1.5,0.995,-0.25,-179.75,29\n"
    expect output_of("s slice --hours 0 --lat -10.05 --lon 359.75")
      == csv_header + "a,t,0,0.995,-10.05,-0.25,17\n"
  })
}

type Millionths = Int where -90_000_000 <= it < 90_000_000

fn with_next(first: Int) -> List<Int> { [first, first + 1] }

// Each axis has two coordinates that are as close as they can be.
test "a coordinate is printed and picked to its last decimal place" (firsts: [Millionths; 4])
    with scenarios {
  (hours, levels) = (with_next(firsts[0]), with_next(firsts[1]))
  (latitudes, longitudes) = (with_next(firsts[2]), with_next(firsts[3]))
  sample = Sample { places: 6, hours, levels, latitudes, longitudes }
  with_tool(() => {
    publish_sample(sample)
    var whole: Text = csv_header
    for value in 0..16 {
      hour = sample.spelled(hours[value / 8])
      level = sample.spelled(levels[value / 4 % 2])
      latitude = sample.spelled(latitudes[value / 2 % 2])
      longitude = sample.spelled(longitudes[value % 2])
      line = "a,t,{hour},{level},{latitude},{longitude},{value}\n"
      whole.add(line)
      expect output_of("s slice --hours {hour} --levels {level} --lat {latitude} --lon {longitude}")
        == csv_header + line
    }

    expect output_of("s slice") == whole
  })
}

test "a slice in the grid format is a run file with the same points" with scenarios {
  with_tool(() => {
    publish_sample(Sample { variables: ["t", "wind", "rain"], hours: [0, 6] })
    query =
      each("", "--hours 6 --lat 0:10 --lon 60:-170", "--lon 0:360", "--variable rain --variable t")
    write_file("part.grid", bytes_of("s slice {query} --format grid"))
    _ = output_of("copy ingest part.grid")
    _ = output_of("copy publish a")
    expect output_of("copy slice") == output_of("s slice {query}")
    expect output_of("copy list") == output_of("s list")
  })
}

test "every bit of a value is kept, even if it isn't a number" with scenarios {
  odd_values: List<u32> = [0x7fc0_1234, 0xff80_0000, 0x8000_0000, 0x4388_9333]
  var values = List<u8>()
  for bits in odd_values { values.put_le32(bits) }
  file = Sample { latitudes: [0], longitudes: [0, 1, 2, 3] }.file()
  with_tool(() => {
    write_file("a.grid", concat([file[..file.size - values.size], values]))
    _ = output_of(ingest_a)
    _ = output_of("s publish a")
    expect bytes_of("s slice --format grid").cut('\n').1 == values
    expect output_of("s slice").lines().map(line => line.cut_last(',').1 else "").join(" ")
      == "value NaN -Infinity 0 273.15"
  })
}

test "a value in the CSV reads back as the one that was ingested" (bits: u32) with scenarios {
  value = F32.from_bits(bits)
  file = Sample { latitudes: [0], longitudes: [0] }.file()
  with_tool(() => {
    write_file("a.grid", concat([file[..file.size - 4], bits.le_bytes()]))
    _ = output_of(ingest_a)
    _ = output_of("s publish a")
    cell = output_of("s slice").trim().cut_last(',').1 else panic("a line has commas")
    expect if value.is_nan() { cell == "NaN" } else { cell.to_f32() == value }
  })
}

const pacific_grid = concat([
  `{"run":"pacific","issued":"2027-01-07T00:00:00Z","variables":["t","wind"],"hours":[6],`,
  `"levels":[850,500],"latitudes":[0],"longitudes":[-180,-90,0,90]}`,
  "\n",
  "AAAAAABAAACAAADAAAEAAAFAAAGAAAHAAAIAAAJAAAKAAALAAAMAAANAAAOAAAPA",
])

test "a Pacific run is sliced across the date line in both formats, damaged and mended"
    with scenarios {
  with_tool(() => {
    write_file("pacific.grid", pacific_grid)
    ingest = "s ingest pacific.grid --tile 2"
    expect output_of(ingest) == "ingested pacific: 8 chunks written, 0 kept\n"
    expect output_of("s publish pacific") == "published pacific\n"
    expect output_of("s slice --variable wind --variable t --levels 500 --lon 90:-90")
      == csv_header
        + "pacific,t,6,500,0,90,12.515931\npacific,t,6,500,0,-180,12.328431\n"
        + "pacific,t,6,500,0,-90,12.390931\npacific,wind,6,500,0,90,13.015931\n"
        + "pacific,wind,6,500,0,-180,12.828431\npacific,wind,6,500,0,-90,12.890931\n"
    expect output_of("s slice --variable t --levels 850 --lon -180:180 --margin 100")
      == csv_header
        + "pacific,t,6,850,0,90,12.265931\npacific,t,6,850,0,-180,12.078431\n"
        + "pacific,t,6,850,0,-90,12.140931\npacific,t,6,850,0,0,12.203431\n"
    expect output_of("s slice --variable wind --lon 90:180 --format grid")
      == `{"run":"pacific","issued":"2027-01-07T00:00:00.000Z","variables":["wind"],`
        + `"hours":[6.000000],"levels":[850.000000,500.000000],"latitudes":[0.000000],`
        + `"longitudes":[90.000000,-180.000000]}`
        + "\nAALAAAIAAAPAAAMA"
    expect run_command("s slice --variable rain") == refusal("run pacific has no variable rain")

    write_file("s/runs/pacific/chunks/7", "XXXXXXXX")
    expect run_command("s slice")
      == refusal("chunk 7 of run pacific is missing or damaged: ingest the run again")
    expect output_of(ingest) == "ingested pacific: 1 chunks written, 7 kept\n"
  })
}

test "a damaged chunk stops the slices that need it before they print, and no others"
    with scenarios {
  with_tool(() => {
    publish_sample(Sample {})
    damage("s/runs/a/chunks/3")
    expect run_command("s slice")
      == refusal("chunk 3 of run a is missing or damaged: ingest the run again")
    expect output_of("s slice --lat -10 --lon -60") == csv_header + "a,t,0,850,-10,-60,7\n"
  })
}

test "a slice of a run that has lost its folder of chunks names the chunk that it needs"
    with scenarios {
  with_tool(() => {
    publish_sample(Sample {})
    delete_by_hand("s/runs/a/chunks")
    expect run_command("s slice --lat -10")
      == refusal("chunk 2 of run a is missing or damaged: ingest the run again")
    expect output_of("s slice --lat 5") == csv_header
  })
}

table StoredFile | path: Str {
  catalog        | "s/catalog"
  manifest       | "s/runs/a/manifest"
  first_chunk    | "s/runs/a/chunks/0"
  last_chunk     | "s/runs/a/chunks/3"
}

type Harm = change(at: u16, by: u8) | cut(at: u16) | extend(u8)

test "any damage to a file that a slice needs gives an error, and no output" (
  file: StoredFile,
  harm: Harm,
) with scenarios {
  with_tool(() => {
    publish_sample(Sample {})
    var contents = read_file_bytes(file.path) else panic("the file is there")
    match harm {
      :change(at, by) => contents[Int(at) % contents.size] ^= max(by, 1)
      :cut(at) => contents.truncate(Int(at) % contents.size)
      :extend(byte) => contents.push(byte)
    }

    write_file(file.path, contents)
    expect run_command("s slice --format {each("csv", "grid")}") == refusal(match file {
      :catalog => "the catalog is damaged: run recover"
      :manifest => "the manifest of run a is missing or damaged: ingest the run again"
      :first_chunk => "chunk 0 of run a is missing or damaged: ingest the run again"
      :last_chunk => "chunk 3 of run a is missing or damaged: ingest the run again"
    })
  })
}

test "another run's files never pass for this one's" with scenarios {
  with_tool(() => {
    publish_sample(Sample {})
    publish_sample(Sample { run: "b", first_value: 100 })
    for path, contents in files_in("s/runs/b/chunks") {
      write_file("s/runs/a/chunks/{path}", contents)
    }

    expect run_command("s slice --run a")
      == refusal("chunk 0 of run a is missing or damaged: ingest the run again")
    write_file("s/runs/a/manifest", files_in("s/runs/b")["manifest"])
    expect run_command("s slice --run a")
      == refusal("the manifest of run a is missing or damaged: ingest the run again")
  })
}
