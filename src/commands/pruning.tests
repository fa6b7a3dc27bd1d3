// A prune removes all but the last few runs, and never the last whole one.
import server/scenarios { main_host, run_command, start_command, write_file }
import ../main {
  csv_header, damage, delete_by_hand, files_in, has_folder, no_whole_run, output_of, publish_c_b_a,
  publish_first_and_its_correction, publish_sample, refusal, tiny, with_tool,
}

test "a prune has to keep a run, and may have nothing to do" with scenarios {
  with_tool(() => {
    expect run_command("s prune --keep 1") == refusal("\"s\": no such file or folder")
    publish_first_and_its_correction()
    before = files_in("s")
    for options in ["", "--dry-run", "--keep 0", "--keep -1", "--keep x", "--keep 1 --keep 2"] {
      expect run_command("s prune {options}").exit_code == 2
    }

    for keep in [2, 3, Int.max_value()] { expect output_of("s prune --keep {keep}") == "" }
    expect files_in("s") == before
  })
}

test "a prune finishes what a failed one left, unless that was ingested again" with scenarios {
  with_tool(() => {
    publish_c_b_a()
    main_host().edit_disk((edit disk) => disk.denied = ["s/runs/c/chunks/0"])
    expect run_command("s prune --keep 1").exit_code == 1
    main_host().edit_disk((edit disk) => disk.denied = [])
    expect output_of("s list --all")
      == "a 2027-01-06T00:00:00.000Z latest\nb unpublished\nc unpublished\n"
    expect output_of("s prune --keep 1 --dry-run") == "would remove c\nwould remove b\n"

    expect output_of("s ingest b.grid --tile 2") == "ingested b: 0 chunks written, 1 kept\n"
    expect output_of("s prune --keep 1") == "removed c\n"
    expect not has_folder("c") and output_of("s publish b") == "published b\n"
  })
}

test "a prune refuses to leave only a damaged run, until that's mended or removed" with scenarios {
  with_tool(() => {
    publish_c_b_a()
    if each(true, false) { damage("s/runs/a/chunks/0") } else { delete_by_hand("s/runs/a") }
    before = files_in("s")
    for options in ["", "--dry-run"] {
      expect run_command("s prune --keep 1 {options}") == no_whole_run("a")
      expect files_in("s") == before
    }

    if each(true, false) {
      _ = output_of("s ingest a.grid --tile 2")
      expect output_of("s prune --keep 1") == "removed c\nremoved b\n"
    } else {
      _ = output_of("s remove a")
      expect output_of("s prune --keep 1") == "removed c\n"
    }
  })
}

test "a run that can't be read isn't whole" with scenarios {
  with_tool(() => {
    publish_c_b_a()
    main_host().edit_disk((edit disk) => disk.denied = ["s/runs/a/chunks/0"])
    expect run_command("s prune --keep 1") == no_whole_run("a")
    expect output_of("s prune --keep 2") == "removed c\n"
  })
}

test "a prune that was killed before it saved the catalog checks again what it keeps"
    with scenarios {
  with_tool(() => {
    publish_c_b_a()
    before = files_in("s")
    _ = output_of("s prune --keep 1")
    for path, contents in before {
      if path != "ledger" { write_file("s/{path}", contents) }
    }

    for run in ["b", "c"] { write_file("s/removing/{run}", "") }
    damage("s/runs/a/chunks/0")
    expect run_command("s prune --keep 1") == no_whole_run("a")
    expect output_of("s slice --run b") == csv_header + "b,t,0,850,0,0,1\n"
  })
}

test "a prune reads just one whole run, and none if it takes nothing off the list" with scenarios {
  with_tool(() => {
    publish_c_b_a()
    (run, keep, output) = each(("a", 3, ""), ("b", 2, "removed c\n"))
    expect main_host().edit_disk((edit disk) => disk.stall("s/runs/{run}/chunks/0"))
    expect output_of("s prune --keep {keep}") == output
  })
}

test "a prune that's reading a run holds up no other command, and plans again after them"
    with scenarios {
  with_tool(() => {
    publish_c_b_a()
    expect main_host().edit_disk((edit disk) => disk.stall("s/runs/a/chunks/0"))
    prune = start_command("s prune --keep 1")
    scenarios.wait(1s)
    publish_sample(tiny("next", 3))
    damage("s/runs/next/chunks/0")

    _ = main_host().edit_disk((edit disk) => disk.stall(none))
    expect prune.wait_for_exit(1m) == 1 and output_of("s list").lines().size == 4
  })
}

test "a dry run doesn't take a removal beside it for damage" with scenarios {
  with_tool(() => {
    publish_c_b_a()
    expect main_host().edit_disk((edit disk) => disk.stall("s/runs/a/manifest"))
    dry_run = start_command("s prune --keep 1 --dry-run")
    scenarios.wait(1s)
    _ = output_of("s remove a")

    _ = main_host().edit_disk((edit disk) => disk.stall(none))
    expect dry_run.wait_for_exit(1m) == 0 and dry_run.stdout() == "would remove c\n"
  })
}
