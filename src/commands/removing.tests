// A removal takes a run away for good, keeps its name from other input, and cuts no slice short.
import tasks
import server/scenarios {
  CommandResult, check_all_or_nothing, main_host, power_loss, remove_file, run_command,
  start_command, write_file,
}
import ../main {
  csv_header, delete_by_hand, files_in, has_folder, ingest_a, lose, output_of, publish_c_b_a,
  publish_first_and_its_correction, publish_sample, reads, refusal, tiny, with_tool,
}
import ../samples { Sample }

test "a published run is removed for good, whatever state it's in" with scenarios {
  with_tool(() => {
    publish_sample(Sample { run: "b", first_value: 100 })
    (files, listed, slice) = (files_in("s/runs"), output_of("s list"), output_of("s slice"))
    publish_sample(Sample { issued: "2072-01-06T00:00:00Z" })
    match each(0..3) {
      0 => lose("s/runs/a/{each("manifest", "chunks/0")}")
      1 => delete_by_hand("s/runs/a")
      else => {}
    }

    for _ in 0..2 {
      expect output_of("s remove a") == "removed a\n"
      power_loss()
      expect not has_folder("a") and files_in("s/runs") == files
      expect output_of("s list --all") == listed and output_of("s slice") == slice
      expect run_command("s slice --run a") == refusal("run a was removed")
      expect run_command("s publish a") == refusal("run a hasn't been ingested")
      expect output_of("s recover") == "recovered 1 published runs\n"
    }

    _ = output_of("s remove b")
    expect output_of("s list --all") == ""
    expect run_command("s slice") == refusal("no run has been published")
  })
}

test "a run that was never published can be removed from a full disk, and frees its name"
    with scenarios {
  with_tool(() => {
    expect run_command("s remove a") == refusal("\"s/\": no such file or folder")
    publish_sample(Sample { run: "b" })
    before = files_in("s")
    _ = output_of(ingest_a)
    if each(true, false) { remove_file("s/runs/a/manifest") }
    room = main_host().edit_disk((edit disk) => replace(edit disk.free_bytes, 0))
    expect output_of("s remove a") == "removed a\n"
    power_loss()
    expect run_command("s remove a") == refusal("no run is named a")
    expect not has_folder("a") and files_in("s") == before
    expect run_command("s slice --run a") == refusal("no published run is named a")

    main_host().edit_disk((edit disk) => disk.free_bytes = room)
    publish_sample(Sample { first_value: 100 })
  })
}

test "a removed run takes only its own input, and comes back as the one published last"
    with scenarios {
  with_tool(() => {
    publish_first_and_its_correction()
    slice = output_of("s slice --run first")
    _ = output_of("s remove first")
    expect run_command("s ingest {each("other.grid --tile 2", "first.grid --tile 1")}") == refusal(
      "run first was removed, but had been published from other input or with another --tile"
    )
    expect not has_folder("first")

    if each(true, false) {
      _ = output_of("elsewhere ingest other.grid --tile 2")
      for path, contents in files_in("elsewhere/runs") { write_file("s/runs/{path}", contents) }
      expect run_command("s publish first")
        == refusal("the manifest of run first is missing or damaged: ingest the run again")
    }

    expect output_of("s ingest first.grid --tile 2") == "ingested first: 4 chunks written, 0 kept\n"
    expect output_of("s list --all")
      == "corrected 2027-01-06T00:00:00.000Z latest\nfirst unpublished\n"
    expect run_command("s slice --run first") == refusal("run first was removed")
    _ = output_of("s publish first")
    expect output_of("s slice") == slice
  })
}

test "whatever fails, a run is brought back completely or not at all" with scenarios {
  with_tool(() => {
    publish_sample(tiny("a", 0))
    _ = output_of("s remove a")
    _ = output_of(ingest_a)
    check_all_or_nothing("s publish a", reads: reads)
  })
}

test "a remove waits for a slow slice, and holds up nothing else" with scenarios {
  with_tool(() => {
    publish_sample(Sample {})
    whole = output_of("s slice")
    expect main_host().edit_disk((edit disk) => disk.stall("s/runs/a/chunks/3"))
    slice = start_command("s slice")
    scenarios.wait(1s)
    removal = start_command("s remove a")
    scenarios.wait(1s)

    expect run_command("s slice --run a") == refusal("run a was removed")
    publish_sample(tiny("b", 100))
    expect output_of("s list") == "b 2027-01-06T00:00:00.000Z latest\n"
    expect removal.exit_code() is none and files_in("s/runs/a").size == 5

    _ = main_host().edit_disk((edit disk) => disk.stall(none))
    expect slice.wait_for_exit(1m) == 0 and slice.stdout() == whole
    expect removal.wait_for_exit(1m) == 0 and not has_folder("a")
  })
}

test "a slice is whole or finds no run, while that's removed and brought back" with scenarios {
  with_tool(() => {
    publish_sample(tiny("a", 0))
    whole = run_command("s slice --run a")
    jobs: List<List<Text>> = [
      ["s slice --run a", "s slice --run a"],
      ["s remove a", ingest_a, "s publish a", "s remove a"],
      [ingest_a, "s publish a"],
    ]

    seen = simulate(only: [:slow], () => tasks.map(jobs, job => job.map(line => run_command(line))))
    for slice in seen[0] + [run_command("s slice --run a")] {
      expect slice == whole or slice == refusal("run a was removed")
    }

    expect [seen[1][0], seen[1][1], seen[1][3], seen[2][0]].all(ended => ended.exit_code == 0)
  })
}

// Returns the listed runs, and the slices of c, b and a. A simulation may cut the power between two
// commands, which can undo a removal that hadn't finished, so this looks again if the list changes.
fn list_and_slices() -> (List<Text>, List<CommandResult>) {
  for _ in 0..2 {
    lines = output_of("s list")
    slices = ["c", "b", "a"].map(run => run_command("s slice --run {run}"))
    if output_of("s list") == lines {
      return (lines.lines().map(line => "{line.cut(' ').0}"), slices)
    }
  }

  panic("the list changes only once")
}

test "an interrupted removal leaves each run whole or removed, and ends the same" with scenarios {
  set_time_limit(120s)
  command = each("remove b", "prune --keep 1")
  with_tool(() => {
    publish_c_b_a()
    for path, contents in files_in("s") { write_file("calm/{path}", contents) }
    _ = output_of("calm {command}")
    if each(false, true) { remove_file("s/ledger") }
    ended = simulate(() => run_command("s {command}"))
    if ended.exit_code == 0 { power_loss() }

    (listed, slices) = list_and_slices()
    for value, run in ["c", "b", "a"] {
      expect slices[value]
        == if listed.has(run) {
          CommandResult { stdout: csv_header + "{run},t,0,850,0,0,{value}\n" }
        } else {
          refusal("run {run} was removed")
        }

      if ended.stdout.contains("removed {run}") {
        expect not listed.has(run) and not has_folder(run)
      }
    }

    _ = output_of("s {command}")
    power_loss()
    expect files_in("s") == files_in("calm") and not has_folder("b")
  })
}
