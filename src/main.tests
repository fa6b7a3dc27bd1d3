// These tests run the real main on a simulated machine. The store is the folder s.
import io
import server/scenarios {
  CommandResult, main_host, read_file_bytes, remove_file, run_command, start_command, write_file,
}
import ./by_hand { put_link }
import ./samples { Sample }

// With tiles of 2 by 2, this run has four chunks.
pub const ingest_a = "s ingest a.grid --tile 2"

pub fn with_tool(scene: fn()) {
  scenarios.run(main, autostart: false, files: [("a.grid", Sample {}.file())], scene)
}

// Runs a command that has to succeed, and returns what it prints.
pub fn output_of(arguments: Str) -> Text {
  ended = run_command(arguments)
  expect ended.stderr == "" and ended.exit_code == 0
  ended.stdout
}

pub fn refusal(message: Str) -> CommandResult {
  CommandResult { exit_code: 1, stderr: "gridstore: {message}\n" }
}

// Returns all the files in a folder, by their paths inside it.
pub fn files_in(folder: Str) -> Map<Text, List<u8>> {
  main_host().edit_disk((edit disk) => {
    var files = Map<Text, List<u8>>()
    for path, contents in disk.files {
      if path.strip_prefix("{folder}/") is some(inside) { files[inside] = contents }
    }

    files
  })
}

pub fn publish_sample(sample: Sample, tile: Int = 2) {
  write_file("{sample.run}.grid", sample.file())
  _ = output_of("s ingest {sample.run}.grid --tile {tile}")
  expect output_of("s publish {sample.run}") == "published {sample.run}\n"
}

// Flips a bit in the last byte of a file.
pub fn damage(path: Str) {
  var contents = read_file_bytes(path) else panic("the file is there")
  contents[contents.size - 1] ^= 1
  write_file(path, contents)
}

pub const csv_header = "run,variable,hour,level,latitude,longitude,value\n"

test "any other option is refused if it's repeated" with scenarios {
  with_tool(() => {
    publish_sample(Sample { hours: [0, 6], levels: [850, 500] })
    (option, first, second) = each(
      ("--lon", "60:180", "-180:-60"),
      ("--lat", "0", "10"),
      ("--hours", "0", "6"),
      ("--levels", "850", "500"),
      ("--run", "b", "a"),
      ("--margin", "0", "1"),
    )

    expect run_command("s slice {option} {first} {option} {second}") == CommandResult {
      exit_code: 2,
      stderr: "gridstore: {option} was given twice (see --help)\n",
    }
  })
}

pub fn bytes_of(arguments: Str) -> List<u8> {
  process = start_command(arguments)
  expect process.wait_for_exit(1m) == 0
  process.stdout_bytes()
}

pub const reads: List<Text> = ["s list", "s slice", "s slice --run a", "s slice --run b"]

// The ticket's two runs, which were issued at the same moment.
pub fn publish_first_and_its_correction() {
  publish_sample(Sample { run: "first", first_value: 100 })
  publish_sample(Sample { run: "corrected", first_value: 200 })
  write_file("other.grid", Sample { run: "first", first_value: 300 }.file())
}

pub fn expect_to_need_recover(arguments: Str) {
  before = files_in("s")
  ended = run_command(arguments)
  expect ended.exit_code == 1 and ended.stdout == "" and ended.stderr.contains("run recover")
  expect files_in("s") == before
}

pub fn lose(path: Str) {
  if each(true, false) { remove_file(path) } else { damage(path) }
}

pub fn has_folder(run: Str) -> Bool {
  main_host().edit_disk((edit disk) => disk.is_folder("s/runs/{run}"))
}

pub fn delete_by_hand(folder: Path) {
  main_host().run_function(() => io.remove_tree(folder) catch _ { panic("it can be deleted") })
}

// A run of one value, whose commands have few file operations to interrupt.
pub fn tiny(run: Str, value: Int) -> Sample {
  Sample { run, latitudes: [0], longitudes: [0], first_value: value }
}

// The three tie, so their order is the one they're published in.
pub fn publish_c_b_a() {
  for value, run in ["c", "b", "a"] { publish_sample(tiny(run, value)) }
}

pub fn no_whole_run(latest: Str) -> CommandResult {
  refusal("no run that this prune would keep is whole: ingest run {latest} again, or remove it")
}

pub fn link_by_hand(at: Path, target: Path) {
  main_host().run_function(() => put_link(at, target) catch _ { panic("it can be linked") })
}

test "a store's path may end in /." with scenarios {
  with_tool(() => {
    _ = output_of("s/. ingest a.grid")
    expect output_of("s/. publish a") == "published a\n"
  })
}

table Ending | text: Str {
  dot        | "/."
  two_dots   | "/./."
  slash_dot  | "//."
}

const every_command: List<Text> = [
  "list",
  "recover",
  "remove a",
  "prune --keep 1",
  "ingest b.grid",
  "publish b",
  "ingest a.grid",
  "list --all",
  "publish a",
  "slice",
  "prune --keep 1 --dry-run",
  "prune --keep 1",
  "recover",
  "remove a",
]

// The first few find no store, so their errors have its path.
test "every command answers for a path that ends in /. as it does without that" with scenarios {
  (store, ending) = (each("s", "deep/s", "/here/s", "."), each(Ending.all))
  with_tool(() => {
    write_file("b.grid", tiny("b", 100).file())
    plain = every_command.map(command => run_command("{store} {command}"))
    for name in ["s", "deep", "runs", "removing", "catalog", "ledger"] {
      delete_by_hand("./{name}")
    }

    expect every_command.map(command => run_command("{store}{ending.text} {command}")) == plain
  })
}
