// An ingest keeps the intact chunks and redoes the rest. It never changes a published value.
import server/scenarios { main_host, power_loss, remove_file, run_command, write_file }
import ../main {
  damage, delete_by_hand, files_in, ingest_a, link_by_hand, output_of, publish_sample, refusal,
  tiny, with_tool,
}
import ../samples { Sample }

test "a second ingest keeps every chunk" with scenarios {
  with_tool(() => {
    expect output_of(ingest_a) == "ingested a: 4 chunks written, 0 kept\n"
    before = files_in("s")
    expect before.size == 5
    expect output_of(ingest_a) == "ingested a: 0 chunks written, 4 kept\n"
    expect files_in("s") == before
  })
}

test "an ingest redoes the chunks that are missing, cut short or in the wrong place"
    with scenarios {
  with_tool(() => {
    _ = output_of(ingest_a)
    before = files_in("s")
    remove_file("s/runs/a/chunks/0")
    write_file("s/runs/a/chunks/1", before["runs/a/chunks/2"])
    write_file("s/runs/a/chunks/3", "")
    expect output_of(ingest_a) == "ingested a: 3 chunks written, 1 kept\n"
    expect files_in("s") == before
  })
}

test "nothing is left of an earlier input with the same name" with scenarios {
  with_tool(() => {
    write_file("old.grid", Sample { hours: [0, 6], first_value: each(0, 100) }.file())
    _ = output_of("s ingest old.grid --tile {each(1, 2)}")
    _ = output_of(ingest_a)
    _ = output_of("fresh ingest a.grid --tile 2")
    expect files_in("s") == files_in("fresh")
  })
}

test "bad input leaves the store as it was" with scenarios {
  with_tool(() => {
    _ = output_of(ingest_a)
    before = files_in("s")
    whole = Sample {}.file()
    write_file("a.grid", whole[..whole.size - 1])
    expect run_command(ingest_a)
      == refusal("the input has 35 bytes of values, but its header describes 36")
    expect run_command("s ingest b.grid") == refusal("\"b.grid\": no such file or folder")
    expect run_command("s ingest a.grid --tile 0").exit_code == 2
    expect files_in("s") == before
  })
}

test "once a correction has begun, the input that it replaces can't be published" with scenarios {
  with_tool(() => {
    _ = output_of(ingest_a)
    write_file("a.grid", Sample { first_value: 100 }.file())
    main_host()
      .edit_disk((edit disk) => disk.denied = List.filled_by(4, n => "s/runs/a/chunks/{n}"))
    expect run_command(ingest_a).exit_code == 1
    main_host().edit_disk((edit disk) => disk.denied = [])
    expect run_command("s publish a") == refusal("run a is incomplete: ingest it again")
  })
}

test "a published run isn't changed by another publish or by other input" with scenarios {
  with_tool(() => {
    publish_sample(Sample {})
    before = files_in("s")
    expect output_of("s publish a") == "published a\n"
    write_file("a.grid", Sample { first_value: 100 }.file())
    expect run_command(ingest_a)
      == refusal("run a is already published, from other input or with another --tile")
    expect files_in("s") == before
  })
}

test "ingesting a published run again mends it" with scenarios {
  with_tool(() => {
    publish_sample(Sample {})
    before = files_in("s")
    for path in ["s/runs/a/chunks/1", "s/runs/a/manifest"] {
      if each(true, false) { damage(path) } else { remove_file(path) }
    }

    expect output_of(ingest_a) == "ingested a: 1 chunks written, 3 kept\n"
    expect files_in("s") == before
  })
}

test "an ingest mends a run that an interrupted copy left a folder in" with scenarios {
  with_tool(() => {
    publish_sample(Sample {})
    before = files_in("s")
    write_file("s/runs/a/chunks/.rsync-partial/0", "AA")
    remove_file("s/runs/a/manifest")
    expect output_of(ingest_a) == "ingested a: 0 chunks written, 4 kept\n"
    expect files_in("s") == before
  })
}

fn chunks_in(store: Str) -> Map<Text, List<u8>> { files_in("{store}/runs/a/chunks") }

// `simulate` tries a kill, a power loss and a failing disk at each of the ingest's file operations.
test "an interrupted ingest keeps its intact chunks, and ends the same" with scenarios {
  with_tool(() => {
    _ = output_of("fresh ingest a.grid --tile 2")
    _ = output_of("fresh publish a")
    if each(false, true) {
      write_file("old.grid", Sample { first_value: 100 }.file())
      _ = output_of("s ingest old.grid --tile 1")
    }

    simulate(() => { _ = run_command(ingest_a) })
    expect run_command("s slice --run a").stdout == ""

    left = chunks_in("s")
    intact = chunks_in("fresh").count((name, contents) => left.get(name) == contents)
    expect output_of(ingest_a) == "ingested a: {4 - intact} chunks written, {intact} kept\n"
    _ = output_of("s publish a")
    power_loss()
    expect files_in("s") == files_in("fresh")
  })
}

test "an interrupted ingest ends the same, though a link that led nowhere now leads to its folder"
    with scenarios {
  with_tool(() => {
    write_file("a.grid", tiny("a", 0).file())
    _ = output_of("fresh ingest a.grid --tile 2")
    publish_sample(tiny("b", 100))
    link_by_hand("s/runs/b", "a")
    simulate(() => { _ = run_command(ingest_a) })

    // Once the ingest is done, the link protects its folder like any other.
    refused = refusal("run a can't be ingested, since run b is read through a link to its folder")
    if files_in("s/runs/a") != files_in("fresh/runs/a") { _ = output_of(ingest_a) }
    expect run_command(ingest_a) == refused and files_in("s/runs/a") == files_in("fresh/runs/a")
  })
}

test "an ingest that's interrupted as it clears its way does no harm, and ends the same"
    with scenarios {
  set_time_limit(120s)
  with_tool(() => {
    publish_sample(tiny("a", 0))
    (before, slice) = (files_in("s"), output_of("s slice"))
    is_whole = each(true, false)
    delete_by_hand("s/runs/a")
    write_file("s/runs/a/manifest", before["runs/a/manifest"])
    if is_whole {
      write_file("s/runs/a/chunks/.partial/0", before["runs/a/chunks/0"])
      link_by_hand("s/runs/a/chunks/0", ".partial/0")
    } else {
      write_file("s/runs/a/{each("chunks", "chunks/0/0")}", "junk")
    }

    simulate(() => { _ = run_command(ingest_a) })
    if is_whole { expect output_of("s slice") == slice }
    _ = output_of(ingest_a)
    power_loss()
    expect files_in("s") == before
  })
}

test "whatever fails, ingesting a published run again does it no harm" with scenarios {
  with_tool(() => {
    publish_sample(Sample {})
    before = output_of("s slice")
    write_file("a.grid", Sample { first_value: each(0, 100) }.file())
    simulate(() => { _ = run_command(ingest_a) })
    power_loss()
    expect output_of("s slice") == before
  })
}
