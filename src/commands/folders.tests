// Which folders in runs/ count as runs, to `list --all` and to `remove`.
import server/scenarios { main_host, power_loss, remove_file, run_command, write_file }
import ../main { files_in, ingest_a, output_of, publish_sample, refusal, tiny, with_tool }
import ../samples { Sample }

test "list --all adds the other runs that have files, in byte order" with scenarios {
  with_tool(() => {
    write_file("s/notes", "")
    expect output_of("s list --all") == ""
    publish_sample(Sample { run: "z" })
    _ = output_of(ingest_a)
    for path in ["a_1/chunks/0", "a9/chunks/0", "a10/manifest", "a-1/x", "Odd/manifest", "notes"] {
      write_file("s/runs/{path}", "")
    }

    main_host().edit_disk((edit disk) => disk.folders["s/runs/empty/chunks"] = true)
    listed = "z 2027-01-06T00:00:00.000Z latest\n"
    expect output_of("s list") == listed
    expect output_of("s list --all")
      == listed + ["a", "a-1", "a10", "a9", "a_1"].map(name => "{name} unpublished\n").join("")
  })
}

test "a folder that was never a store has no run in a folder of other files" with scenarios {
  with_tool(() => {
    write_file("proj/runs/exp1/results.txt", "my results\n")
    write_file("proj/runs/half/chunks/0", "AAAA")
    expect output_of("proj list --all") == "half unpublished\n"
    expect run_command("proj remove exp1") == refusal("no run is named exp1")
    expect output_of("proj remove half") == "removed half\n"
    expect files_in("proj").keys() == ["runs/exp1/results.txt"]
  })
}

table Held       | path: Str {
  manifest       | "manifest"
  chunk          | "chunks/0"
  chunks_as_file | "chunks"
  results        | "results.txt"
  hidden         | ".manifest.tmp"
  deep_manifest  | "old/manifest"
  deep_chunk     | "old/chunks/0"
}

type Holdings = List<Held> where it.size <= 4 and not (it.has(:chunk) and it.has(:chunks_as_file))

test "a folder is listed and removed just when it's in a store or holds a run's files" (
  holdings: Holdings,
  has_catalog: Bool,
) with scenarios {
  with_tool(() => {
    if has_catalog { publish_sample(tiny("a", 0)) } else { _ = output_of(ingest_a) }
    if has_catalog and each(true, false) { remove_file("s/ledger") }
    (others, listed) = (files_in("s"), output_of("s list --all"))
    for held in holdings { write_file("s/runs/x/{held.path}", "mine") }
    before = files_in("s")

    if holdings.any(held => has_catalog or held is :manifest | :chunk | :chunks_as_file) {
      expect output_of("s list --all") == listed + "x unpublished\n"
      expect output_of("s remove x") == "removed x\n" and files_in("s") == others
    } else {
      expect output_of("s list --all") == listed
      expect run_command("s remove x") == refusal("no run is named x") and files_in("s") == before
    }
  })
}

test "with no catalog or ledger, what an interrupted ingest or removal left can be removed"
    with scenarios {
  with_tool(() => {
    write_file("s/notes", "")
    write_file("a.grid", tiny("a", 0).file())
    command = each(ingest_a, "s remove a")
    if command != ingest_a {
      _ = output_of(ingest_a)
      for path in [".hidden", "d/e", "z"] { write_file("s/runs/a/{path}", "") }
    }

    simulate(() => { _ = run_command(command) })

    // A power loss may bring back what a removal had deleted before it was interrupted.
    for _ in 0..2 {
      if not files_in("s/runs").is_empty() { expect output_of("s remove a") == "removed a\n" }
      power_loss()
    }

    expect files_in("s/runs").is_empty()
  })
}
