// These tests run the real main on a simulated machine. The store is the folder s.
import io
import tasks
import server/scenarios {
  CommandResult, check_concurrent, main_host, read_file_bytes, remove_file, run_command,
  start_command, write_file,
}
import ./by_hand { put_link }
import ./samples { Sample }

// With tiles of 2 by 2, this run has four chunks.
pub const ingest_a = "s ingest a.grid --tile 2"

pub fn with_tool(scene: fn()) {
  scenarios.run(main, autostart: false, files: [("a.grid", Sample {}.file())], scene)
}

// Runs a command that has to succeed, and returns what it prints.
pub fn output_of(arguments: Str) -> Text {
  ended = run_command(arguments)
  expect ended.stderr == "" and ended.exit_code == 0
  ended.stdout
}

pub fn refusal(message: Str) -> CommandResult {
  CommandResult { exit_code: 1, stderr: "gridstore: {message}\n" }
}

// Returns all the files in a folder, by their paths inside it.
pub fn files_in(folder: Str) -> Map<Text, List<u8>> {
  main_host().edit_disk((edit disk) => {
    var files = Map<Text, List<u8>>()
    for path, contents in disk.files {
      if path.strip_prefix("{folder}/") is some(inside) { files[inside] = contents }
    }

    files
  })
}

pub fn publish_sample(sample: Sample, tile: Int = 2) {
  write_file("{sample.run}.grid", sample.file())
  _ = output_of("s ingest {sample.run}.grid --tile {tile}")
  expect output_of("s publish {sample.run}") == "published {sample.run}\n"
}

// Flips a bit in the last byte of a file.
pub fn damage(path: Str) {
  var contents = read_file_bytes(path) else panic("the file is there")
  contents[contents.size - 1] ^= 1
  write_file(path, contents)
}

pub const csv_header = "run,variable,hour,level,latitude,longitude,value\n"

test "any other option is refused if it's repeated" with scenarios {
  with_tool(() => {
    publish_sample(Sample { hours: [0, 6], levels: [850, 500] })
    (option, first, second) = each(
      ("--lon", "60:180", "-180:-60"),
      ("--lat", "0", "10"),
      ("--hours", "0", "6"),
      ("--levels", "850", "500"),
      ("--run", "b", "a"),
      ("--margin", "0", "1"),
    )

    expect run_command("s slice {option} {first} {option} {second}") == CommandResult {
      exit_code: 2,
      stderr: "gridstore: {option} was given twice (see --help)\n",
    }
  })
}

pub fn bytes_of(arguments: Str) -> List<u8> {
  process = start_command(arguments)
  expect process.wait_for_exit(1m) == 0
  process.stdout_bytes()
}

pub const reads: List<Text> = ["s list", "s slice", "s slice --run a", "s slice --run b"]

table Concurrent | arguments: Str {
  ingest         | ingest_a
  replace        | "s ingest other.grid --tile 2"
  publish        | "s publish a"
  publish_next   | "s publish next"
  slice          | "s slice"
  list           | "s list"
}

test "two commands at once act as if one ran after the other" with scenarios {
  set_time_limit(120s)
  (first, second) = (each(Concurrent.all), each(Concurrent.all))
  with_tool(() => {
    publish_sample(Sample { run: "b", first_value: 100 })
    write_file("other.grid", Sample { first_value: 200 }.file())
    write_file("next.grid", Sample { run: "next", first_value: 300 }.file())
    _ = output_of("s ingest next.grid --tile 2")
    _ = output_of(ingest_a)
    check_concurrent(first.arguments, second.arguments)
  })
}

test "two inputs that race for one name are never mixed" with scenarios {
  with_tool(() => {
    write_file("other.grid", Sample { first_value: 200 }.file())
    var whole_slices = List<Text>()
    for name in ["a", "other"] {
      _ = output_of("only-{name} ingest {name}.grid")
      _ = output_of("only-{name} publish a")
      whole_slices.push(output_of("only-{name} slice"))
    }

    seen = simulate(only: [:slow, :process_crash], () => tasks.map(["a", "other"], name => {
      _ = run_command("s ingest {name}.grid --tile 2")
      _ = run_command("s publish a")
      run_command("s slice")
    }))

    // Whoever got a slice got the same one as a later reader does.
    for slice in seen.filter(ended => ended.exit_code == 0) {
      expect whole_slices.has(slice.stdout) and slice.stdout == output_of("s slice")
    }
  })
}

// The ticket's two runs, which were issued at the same moment.
pub fn publish_first_and_its_correction() {
  publish_sample(Sample { run: "first", first_value: 100 })
  publish_sample(Sample { run: "corrected", first_value: 200 })
  write_file("other.grid", Sample { run: "first", first_value: 300 }.file())
}

pub fn expect_to_need_recover(arguments: Str) {
  before = files_in("s")
  ended = run_command(arguments)
  expect ended.exit_code == 1 and ended.stdout == "" and ended.stderr.contains("run recover")
  expect files_in("s") == before
}

pub fn lose(path: Str) {
  if each(true, false) { remove_file(path) } else { damage(path) }
}

test "a store's first publish never looks like a lost catalog to another command" with scenarios {
  set_time_limit(120s)
  other = each("s list", "s recover", "s publish next", "s ingest next.grid")
  (first, second) = each(("s publish a", other), (other, "s publish a"))
  with_tool(() => {
    write_file("next.grid", Sample { run: "next", latitudes: [0], longitudes: [0] }.file())
    _ = output_of("s ingest next.grid")
    _ = output_of(ingest_a)
    check_concurrent(first, second)
  })
}

pub fn has_folder(run: Str) -> Bool {
  main_host().edit_disk((edit disk) => disk.is_folder("s/runs/{run}"))
}

pub fn delete_by_hand(folder: Path) {
  main_host().run_function(() => io.remove_tree(folder) catch _ { panic("it can be deleted") })
}

// A run of one value, whose commands have few file operations to interrupt.
pub fn tiny(run: Str, value: Int) -> Sample {
  Sample { run, latitudes: [0], longitudes: [0], first_value: value }
}

test "a remove and another command at once act as if one ran after the other" with scenarios {
  set_time_limit(120s)
  other = each("s slice", "s slice --run a", "s remove a", "s publish a", ingest_a, "s publish b")
  (first, second) = each(("s remove a", other), (other, "s remove a"))
  with_tool(() => {
    publish_sample(tiny("old", 100))
    publish_sample(tiny("a", 0))
    write_file("b.grid", tiny("b", 200).file())
    _ = output_of("s ingest b.grid")
    check_concurrent(first, second)
  })
}

test "a remove takes turns with an ingest, even if the run has no folder yet" with scenarios {
  set_time_limit(120s)
  (first, second) = each(("s remove a", ingest_a), (ingest_a, "s remove a"))
  with_tool(() => {
    publish_sample(tiny("old", 100))
    write_file("a.grid", tiny("a", 0).file())
    match each(0..3) {
      0 => {}
      1 => _ = output_of(ingest_a)
      else => {
        publish_sample(tiny("a", 0))
        delete_by_hand("s/runs/a")
      }
    }

    check_concurrent(first, second)
  })
}

test "a prune has to keep a run, and may have nothing to do" with scenarios {
  with_tool(() => {
    expect run_command("s prune --keep 1") == refusal("\"s\": no such file or folder")
    publish_first_and_its_correction()
    before = files_in("s")
    for options in ["", "--dry-run", "--keep 0", "--keep -1", "--keep x", "--keep 1 --keep 2"] {
      expect run_command("s prune {options}").exit_code == 2
    }

    for keep in [2, 3, Int.max_value()] { expect output_of("s prune --keep {keep}") == "" }
    expect files_in("s") == before
  })
}

// The three tie, so their order is the one they're published in.
pub fn publish_c_b_a() {
  for value, run in ["c", "b", "a"] { publish_sample(tiny(run, value)) }
}

test "a prune finishes what a failed one left, unless that was ingested again" with scenarios {
  with_tool(() => {
    publish_c_b_a()
    main_host().edit_disk((edit disk) => disk.denied = ["s/runs/c/chunks/0"])
    expect run_command("s prune --keep 1").exit_code == 1
    main_host().edit_disk((edit disk) => disk.denied = [])
    expect output_of("s list --all")
      == "a 2027-01-06T00:00:00.000Z latest\nb unpublished\nc unpublished\n"
    expect output_of("s prune --keep 1 --dry-run") == "would remove c\nwould remove b\n"

    expect output_of("s ingest b.grid --tile 2") == "ingested b: 0 chunks written, 1 kept\n"
    expect output_of("s prune --keep 1") == "removed c\n"
    expect not has_folder("c") and output_of("s publish b") == "published b\n"
  })
}

test "a prune and another command at once act as if one ran after the other" with scenarios {
  set_time_limit(120s)
  prune = "s prune --keep 1"
  other = each(
    prune,
    "s remove a",
    "s publish b",
    "s ingest b.grid --tile 2",
    "s slice --run b",
    "s recover",
  )
  (first, second) = each((prune, other), (other, prune))
  with_tool(() => {
    publish_c_b_a()
    check_concurrent(first, second)
  })
}

pub fn no_whole_run(latest: Str) -> CommandResult {
  refusal("no run that this prune would keep is whole: ingest run {latest} again, or remove it")
}

test "a prune refuses to leave only a damaged run, until that's mended or removed" with scenarios {
  with_tool(() => {
    publish_c_b_a()
    if each(true, false) { damage("s/runs/a/chunks/0") } else { delete_by_hand("s/runs/a") }
    before = files_in("s")
    for options in ["", "--dry-run"] {
      expect run_command("s prune --keep 1 {options}") == no_whole_run("a")
      expect files_in("s") == before
    }

    if each(true, false) {
      _ = output_of("s ingest a.grid --tile 2")
      expect output_of("s prune --keep 1") == "removed c\nremoved b\n"
    } else {
      _ = output_of("s remove a")
      expect output_of("s prune --keep 1") == "removed c\n"
    }
  })
}

test "a prune that was killed before it saved the catalog checks again what it keeps"
    with scenarios {
  with_tool(() => {
    publish_c_b_a()
    before = files_in("s")
    _ = output_of("s prune --keep 1")
    for path, contents in before {
      if path != "ledger" { write_file("s/{path}", contents) }
    }

    for run in ["b", "c"] { write_file("s/removing/{run}", "") }
    damage("s/runs/a/chunks/0")
    expect run_command("s prune --keep 1") == no_whole_run("a")
    expect output_of("s slice --run b") == csv_header + "b,t,0,850,0,0,1\n"
  })
}

test "a prune reads just one whole run, and none if it takes nothing off the list" with scenarios {
  with_tool(() => {
    publish_c_b_a()
    (run, keep, output) = each(("a", 3, ""), ("b", 2, "removed c\n"))
    expect main_host().edit_disk((edit disk) => disk.stall("s/runs/{run}/chunks/0"))
    expect output_of("s prune --keep {keep}") == output
  })
}

test "a run that can't be read isn't whole" with scenarios {
  with_tool(() => {
    publish_c_b_a()
    main_host().edit_disk((edit disk) => disk.denied = ["s/runs/a/chunks/0"])
    expect run_command("s prune --keep 1") == no_whole_run("a")
    expect output_of("s prune --keep 2") == "removed c\n"
  })
}

test "a prune that's reading a run holds up no other command, and plans again after them"
    with scenarios {
  with_tool(() => {
    publish_c_b_a()
    expect main_host().edit_disk((edit disk) => disk.stall("s/runs/a/chunks/0"))
    prune = start_command("s prune --keep 1")
    scenarios.wait(1s)
    publish_sample(tiny("next", 3))
    damage("s/runs/next/chunks/0")

    _ = main_host().edit_disk((edit disk) => disk.stall(none))
    expect prune.wait_for_exit(1m) == 1 and output_of("s list").lines().size == 4
  })
}

test "a prune and a command that changes its last whole run act as if they took turns"
    with scenarios {
  set_time_limit(120s)
  prune = "s prune --keep 2"
  other = each("s remove b", "s ingest a.grid --tile 2")
  (first, second) = each((prune, other), (other, prune))
  with_tool(() => {
    publish_sample(tiny("d", 3))
    publish_c_b_a()
    damage("s/runs/a/chunks/0")
    check_concurrent(first, second)
  })
}

test "a dry run doesn't take a removal beside it for damage" with scenarios {
  with_tool(() => {
    publish_c_b_a()
    expect main_host().edit_disk((edit disk) => disk.stall("s/runs/a/manifest"))
    dry_run = start_command("s prune --keep 1 --dry-run")
    scenarios.wait(1s)
    _ = output_of("s remove a")

    _ = main_host().edit_disk((edit disk) => disk.stall(none))
    expect dry_run.wait_for_exit(1m) == 0 and dry_run.stdout() == "would remove c\n"
  })
}

pub fn link_by_hand(at: Path, target: Path) {
  main_host().run_function(() => put_link(at, target) catch _ { panic("it can be linked") })
}

test "a store's path may end in /." with scenarios {
  with_tool(() => {
    _ = output_of("s/. ingest a.grid")
    expect output_of("s/. publish a") == "published a\n"
  })
}

table Ending | text: Str {
  dot        | "/."
  two_dots   | "/./."
  slash_dot  | "//."
}

const every_command: List<Text> = [
  "list",
  "recover",
  "remove a",
  "prune --keep 1",
  "ingest b.grid",
  "publish b",
  "ingest a.grid",
  "list --all",
  "publish a",
  "slice",
  "prune --keep 1 --dry-run",
  "prune --keep 1",
  "recover",
  "remove a",
]

// The first few find no store, so their errors have its path.
test "every command answers for a path that ends in /. as it does without that" with scenarios {
  (store, ending) = (each("s", "deep/s", "/here/s", "."), each(Ending.all))
  with_tool(() => {
    write_file("b.grid", tiny("b", 100).file())
    plain = every_command.map(command => run_command("{store} {command}"))
    for name in ["s", "deep", "runs", "removing", "catalog", "ledger"] {
      delete_by_hand("./{name}")
    }

    expect every_command.map(command => run_command("{store}{ending.text} {command}")) == plain
  })
}

test "commands take turns, whether or not the store's path ends in /." with scenarios {
  set_time_limit(120s)
  (first, second) = each(("s/. publish b", "s remove a"), ("s remove a", "s/. publish b"))
  with_tool(() => {
    publish_sample(tiny("a", 0))
    write_file("b.grid", tiny("b", 100).file())
    _ = output_of("s ingest b.grid")
    check_concurrent(first, second)
    expect run_command("s/. recover").exit_code == 0
  })
}
