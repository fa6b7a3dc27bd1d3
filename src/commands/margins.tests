// A margin widens a slice's box. slice_model.tests also tries generated margins.
import server/scenarios { CommandResult, run_command, write_file }
import ../main { bytes_of, csv_header, output_of, publish_sample, with_tool }
import ../samples { Sample }

const uk_grid = concat([
  `{"run":"uk","issued":"2027-01-06T00:00:00Z","variables":["t"],"hours":[0,1],"levels":[850],`,
  `"latitudes":[90,89,51.75,51.5,51.25,51],"longitudes":[-0.75,-0.5,-0.25,0,0.25]}`,
  "\n",
  "AAAAAABAAACAAADAAAEAAAFAAAGAAAHAAAIAAAJAAAKAAALAAAMAAANAAAOAAAPAAAQAAARAAASAAATA",
  "AAUAAAVAAAWAAAXAAAYAAAZAAAABAABBAACBAADBAAEBAAFBAAGBAAHBAAIBAAJBAAKBAALBAAMBAANB",
  "AAOBAAPBAAQBAARBAASBAATBAAUBAAVBAAWBAAXBAAYBAAZBAAACAABCAACCAADCAAECAAFCAAGCAAHC",
])

test "a margin adds the points around a place or a box, and stops at the pole" with scenarios {
  with_tool(() => {
    write_file("uk.grid", uk_grid)
    expect output_of("s ingest uk.grid --tile 2") == "ingested uk: 18 chunks written, 0 kept\n"
    expect output_of("s publish uk") == "published uk\n"
    expect output_of("s slice --hours 0 --lat 51.47 --lon -0.45 --margin 0.25")
      == csv_header
        + "uk,t,0,850,51.5,-0.5,13.078431\nuk,t,0,850,51.5,-0.25,13.140931\n"
        + "uk,t,0,850,51.25,-0.5,13.390931\nuk,t,0,850,51.25,-0.25,13.453431\n"
    expect output_of("s slice --run uk --hours 1 --lat 51.4:51.1 --lon -0.4:-0.1 --margin 0.1")
      == csv_header
        + "uk,t,1,850,51.5,-0.5,53.313725\nuk,t,1,850,51.5,-0.25,53.563725\n"
        + "uk,t,1,850,51.5,0,53.813725\nuk,t,1,850,51.25,-0.5,54.563725\n"
        + "uk,t,1,850,51.25,-0.25,193.2549\nuk,t,1,850,51.25,0,194.2549\n"
        + "uk,t,1,850,51,-0.5,197.2549\nuk,t,1,850,51,-0.25,198.2549\n"
        + "uk,t,1,850,51,0,199.2549\n"
    expect output_of("s slice --hours 1 --lat 51.4:51.1 --lon -0.4:-0.1 --margin 0.099999")
      == csv_header + "uk,t,1,850,51.25,-0.25,193.2549\n"
    expect output_of("s slice --hours 0 --lat 89.5 --margin 2")
      == csv_header
        + "uk,t,0,850,90,-0.75,12.078431\nuk,t,0,850,90,-0.5,12.140931\n"
        + "uk,t,0,850,90,-0.25,12.203431\nuk,t,0,850,90,0,12.265931\n"
        + "uk,t,0,850,90,0.25,12.328431\nuk,t,0,850,89,-0.75,12.390931\n"
        + "uk,t,0,850,89,-0.5,12.453431\nuk,t,0,850,89,-0.25,12.515931\n"
        + "uk,t,0,850,89,0,12.578431\nuk,t,0,850,89,0.25,12.640931\n"
    expect output_of("s slice --lat 51.47 --lon -0.45 --margin 0.04") == csv_header
    expect run_command("s slice --lat 51.47 --margin -0.25") == CommandResult {
      exit_code: 2,
      stderr: "gridstore: --margin must be 0 to 180 (see --help)\n",
    }
  })
}

test "a margin is one number from 0 to 180, with at most six decimal places" with scenarios {
  with_tool(() => {
    publish_sample(Sample {})
    margin = each("-0.000001", "180.000001", "0.0000001", "1:2", "wide", "NaN", "")
    ended = run_command("s slice --margin {margin}")
    expect ended.exit_code == 2 and ended.stdout == "" and ended.stderr.contains("--margin")
  })
}

test "a margin leaves alone hours, levels and an axis with no option" with scenarios {
  with_tool(() => {
    publish_sample(Sample { variables: ["t", "wind"], hours: [0, 6], levels: [850, 800] })
    query = "s slice --variable t --hours 0 --levels 850 --format {each("csv", "grid")}"
    expect bytes_of("{query} --margin 180") == bytes_of(query)
    expect bytes_of("{query} --lat 10 --margin 120") == bytes_of(query)
    expect bytes_of("{query} --lon 55 --margin 5") == bytes_of("{query} --lon 60")
  })
}
