// Helpers for the tests in commands/, which run the real main on a simulated machine. The store is
// the folder s.
import io
import server/scenarios {
  CommandResult, main_host, read_file_bytes, remove_file, run_command, start_command, write_file,
}
import ./by_hand { put_link }
import ./samples { Sample }

// With tiles of 2 by 2, this run has four chunks.
pub const ingest_a = "s ingest a.grid --tile 2"

pub const csv_header = "run,variable,hour,level,latitude,longitude,value\n"

pub const reads: List<Text> = ["s list", "s slice", "s slice --run a", "s slice --run b"]

pub fn with_tool(scene: fn()) {
  scenarios.run(main, autostart: false, files: [("a.grid", Sample {}.file())], scene)
}

// Runs a command that has to succeed, and returns what it prints.
pub fn output_of(arguments: Str) -> Text {
  ended = run_command(arguments)
  expect ended.stderr == "" and ended.exit_code == 0
  ended.stdout
}

pub fn bytes_of(arguments: Str) -> List<u8> {
  process = start_command(arguments)
  expect process.wait_for_exit(1m) == 0
  process.stdout_bytes()
}

pub fn refusal(message: Str) -> CommandResult {
  CommandResult { exit_code: 1, stderr: "gridstore: {message}\n" }
}

pub fn no_whole_run(latest: Str) -> CommandResult {
  refusal("no run that this prune would keep is whole: ingest run {latest} again, or remove it")
}

pub fn expect_to_need_recover(arguments: Str) {
  before = files_in("s")
  ended = run_command(arguments)
  expect ended.exit_code == 1 and ended.stdout == "" and ended.stderr.contains("run recover")
  expect files_in("s") == before
}

// A run of one value, whose commands have few file operations to interrupt.
pub fn tiny(run: Str, value: Int) -> Sample {
  Sample { run, latitudes: [0], longitudes: [0], first_value: value }
}

pub fn publish_sample(sample: Sample, tile: Int = 2) {
  write_file("{sample.run}.grid", sample.file())
  _ = output_of("s ingest {sample.run}.grid --tile {tile}")
  expect output_of("s publish {sample.run}") == "published {sample.run}\n"
}

// The two were issued at the same moment. other.grid has other values under the first one's name.
pub fn publish_first_and_its_correction() {
  publish_sample(Sample { run: "first", first_value: 100 })
  publish_sample(Sample { run: "corrected", first_value: 200 })
  write_file("other.grid", Sample { run: "first", first_value: 300 }.file())
}

// The three tie, so their order is the one they're published in.
pub fn publish_c_b_a() {
  for value, run in ["c", "b", "a"] { publish_sample(tiny(run, value)) }
}

// Returns all the files in a folder, by their paths inside it.
pub fn files_in(folder: Str) -> Map<Text, List<u8>> {
  main_host().edit_disk((edit disk) => {
    var files = Map<Text, List<u8>>()
    for path, contents in disk.files {
      if path.strip_prefix("{folder}/") is some(inside) { files[inside] = contents }
    }

    files
  })
}

pub fn has_folder(run: Str) -> Bool {
  main_host().edit_disk((edit disk) => disk.is_folder("s/runs/{run}"))
}

// Flips a bit in the last byte of a file.
pub fn damage(path: Str) {
  var contents = read_file_bytes(path) else panic("the file is there")
  contents[contents.size - 1] ^= 1
  write_file(path, contents)
}

// The test is run once with the file removed, and once with it damaged.
pub fn lose(path: Str) {
  if each(true, false) { remove_file(path) } else { damage(path) }
}

pub fn delete_by_hand(folder: Path) {
  main_host().run_function(() => io.remove_tree(folder) catch _ { panic("it can be deleted") })
}

pub fn link_by_hand(at: Path, target: Path) {
  main_host().run_function(() => put_link(at, target) catch _ { panic("it can be linked") })
}
