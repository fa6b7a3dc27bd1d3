// These tests run the real main on a simulated machine. The store is the folder s.
import server/scenarios {
  CommandResult, main_host, read_file_bytes, remove_file, run_command, write_file,
}
import ./samples { Sample }

// With tiles of 2 by 2, this run has four chunks.
const ingest_a = "s ingest a.grid --tile 2"

fn with_tool(scene: fn()) {
  scenarios.run(main, autostart: false, files: [("a.grid", Sample {}.file())], scene)
}

// Runs a command that has to succeed, and returns what it prints.
fn output_of(arguments: Str) -> Text {
  ended = run_command(arguments)
  expect ended.stderr == "" and ended.exit_code == 0
  ended.stdout
}

fn refusal(message: Str) -> CommandResult {
  CommandResult { exit_code: 1, stderr: "gridstore: {message}\n" }
}

// Returns all the files in a folder, by their paths inside it.
fn files_in(folder: Str) -> Map<Text, List<u8>> {
  main_host().edit_disk((edit disk) => {
    var files = Map<Text, List<u8>>()
    for path, contents in disk.files {
      if path.strip_prefix("{folder}/") is some(inside) { files[inside] = contents }
    }

    files
  })
}

test "a second ingest keeps every chunk" with scenarios {
  with_tool(() => {
    expect output_of(ingest_a) == "ingested a: 4 chunks written, 0 kept\n"
    before = files_in("s")
    expect before.size == 5
    expect output_of(ingest_a) == "ingested a: 0 chunks written, 4 kept\n"
    expect files_in("s") == before
  })
}

test "an ingest redoes the chunks that are missing, cut short or in the wrong place"
    with scenarios {
  with_tool(() => {
    _ = output_of(ingest_a)
    before = files_in("s")
    remove_file("s/runs/a/chunks/0")
    write_file("s/runs/a/chunks/1", before["runs/a/chunks/2"])
    write_file("s/runs/a/chunks/3", "")
    expect output_of(ingest_a) == "ingested a: 3 chunks written, 1 kept\n"
    expect files_in("s") == before
  })
}

test "nothing is left of an earlier input with the same name" with scenarios {
  with_tool(() => {
    write_file("old.grid", Sample { hours: [0, 6], first_value: each(0, 100) }.file())
    _ = output_of("s ingest old.grid --tile {each(1, 2)}")
    _ = output_of(ingest_a)
    _ = output_of("fresh ingest a.grid --tile 2")
    expect files_in("s") == files_in("fresh")
  })
}

test "bad input leaves the store as it was" with scenarios {
  with_tool(() => {
    _ = output_of(ingest_a)
    before = files_in("s")
    whole = Sample {}.file()
    write_file("a.grid", whole[..whole.size - 1])
    expect run_command(ingest_a)
      == refusal("the input has 35 bytes of values, but its header describes 36")
    expect run_command("s ingest b.grid") == refusal("\"b.grid\": no such file or folder")
    expect run_command("s ingest a.grid --tile 0").exit_code == 2
    expect files_in("s") == before
  })
}
