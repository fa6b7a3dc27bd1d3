// A lost catalog or ledger never passes for an empty store, and a recover brings back just the runs
// that were published.
import server/scenarios {
  check_concurrent, main_host, power_loss, remove_file, run_command, write_file,
}
import ../main {
  damage, expect_to_need_recover, files_in, ingest_a, lose, output_of,
  publish_first_and_its_correction, publish_sample, refusal, with_tool,
}
import ../samples { Sample }
import ./earlier_versions { catalog_of_four, write_old_store }

test "a damaged catalog is reported, and can be recovered" with scenarios {
  with_tool(() => {
    publish_sample(Sample {})
    before = files_in("s")
    damage("s/catalog")
    expect run_command(each("s list", "s publish a", ingest_a))
      == refusal("the catalog is damaged: run recover")
    expect output_of("s recover") == "recovered 1 published runs\n"
    expect files_in("s") == before
  })
}

test "while the catalog is missing, no command prints anything or changes a run" with scenarios {
  with_tool(() => {
    publish_first_and_its_correction()
    remove_file("s/catalog")
    before = files_in("s")
    command =
      each("list", "slice", "ingest other.grid", "ingest a.grid", "publish corrected", "publish a")
    expect run_command("s {command}") == refusal("the catalog is missing: run recover")
    expect files_in("s") == before
    expect not main_host().edit_disk((edit disk) => disk.is_folder("s/runs/a"))
  })
}

test "a damaged ledger stops writers but not readers, until it's recovered" with scenarios {
  with_tool(() => {
    publish_sample(Sample {})
    (files, slice) = (files_in("s"), output_of("s slice"))
    damage("s/ledger")
    expect output_of("s slice") == slice
    expect run_command(each(ingest_a, "s publish a"))
      == refusal("the ledger is damaged: run recover")
    expect output_of("s recover") == "recovered 1 published runs\n"
    expect files_in("s") == files
  })
}

test "a remove and a prune refuse whenever a publish does, and change nothing" with scenarios {
  with_tool(() => {
    publish_first_and_its_correction()
    _ = output_of(ingest_a)
    match each(0..3) {
      0 => lose("s/catalog")
      1 => damage("s/ledger")
      else => write_file(each("s/catalog", "s/ledger"), catalog_of_four)
    }

    (before, refused) = (files_in("s"), run_command("s publish first"))
    expect refused.exit_code == 1
    for command in [
      "remove first",
      "remove a",
      "remove x",
      "prune --keep 1",
      "prune --keep 9 --dry-run",
    ] {
      expect run_command("s {command}") == refused and files_in("s") == before
    }
  })
}

test "recover changes nothing in a healthy store, and needs the store's folder" with scenarios {
  with_tool(() => {
    expect run_command("s recover") == refusal("\"s/\": no such file or folder")
    expect run_command("s list").exit_code == 1
    _ = output_of(ingest_a)
    count = each(0, 2)
    if count == 2 { publish_first_and_its_correction() }
    before = files_in("s")
    expect output_of("s recover") == "recovered {count} published runs\n"
    expect files_in("s") == before
  })
}

test "recover brings in no run that was only ingested, or only copied in" with scenarios {
  with_tool(() => {
    publish_first_and_its_correction()
    before = output_of("s list")
    _ = output_of(ingest_a)
    write_file("b.grid", Sample { run: "b" }.file())
    _ = output_of("elsewhere ingest b.grid")
    _ = output_of("elsewhere publish b")
    for path, contents in files_in("elsewhere/runs") { write_file("s/runs/{path}", contents) }
    lose("s/catalog")
    expect output_of("s recover") == "recovered 2 published runs\n"
    expect output_of("s list") == before
  })
}

test "a damaged run is recovered too, and only its own input mends it" with scenarios {
  with_tool(() => {
    publish_first_and_its_correction()
    (files, listed) = (files_in("s"), output_of("s list"))
    lose("s/runs/first/{each("manifest", "chunks/0")}")
    lose("s/catalog")
    expect output_of("s recover") == "recovered 2 published runs\n"
    expect output_of("s list") == listed
    expect run_command("s ingest other.grid --tile 2")
      == refusal("run first is already published, from other input or with another --tile")
    _ = output_of("s ingest first.grid --tile 2")
    expect files_in("s") == files
  })
}

test "a missing or older ledger is made up from the catalog" with scenarios {
  with_tool(() => {
    publish_sample(Sample {})
    older = files_in("s")["ledger"]
    publish_first_and_its_correction()
    healthy = files_in("s")
    if each(true, false) { remove_file("s/ledger") } else { write_file("s/ledger", older) }
    expect run_command("s ingest other.grid --tile 2").exit_code == 1
    _ = output_of(each("s recover", "s publish a"))
    expect files_in("s") == healthy
  })
}

test "with no intact catalog or ledger, recover refuses and names a way out" with scenarios {
  with_tool(() => {
    publish_sample(Sample {})
    healthy = files_in("s")
    for path in ["s/catalog", "s/ledger"] { damage(path) }
    if each(true, false) { remove_file(each("s/catalog", "s/ledger")) }
    before = files_in("s")
    expect run_command("s recover") == refusal(
      "no intact catalog or ledger: restore one, or remove both and republish the runs in order"
    )
    expect files_in("s") == before
    expect_to_need_recover("s list")

    if each(true, false) {
      name = each("catalog", "ledger")
      write_file("s/{name}", healthy[name])
      _ = output_of("s recover")
    } else {
      for name in ["catalog", "ledger"] {
        if before.has(name) { remove_file("s/{name}") }
      }

      _ = output_of("s publish a")
    }

    expect files_in("s") == healthy
  })
}

test "another store's catalog or ledger is never mixed with this one's" with scenarios {
  with_tool(() => {
    publish_first_and_its_correction()
    healthy = files_in("s")
    (input, run) = each(("a.grid", "a"), ("other.grid", "first"))
    _ = output_of("elsewhere ingest {input} --tile 2")
    _ = output_of("elsewhere publish {run}")
    name = each("catalog", "ledger")
    write_file("s/{name}", files_in("elsewhere")[name])
    expect run_command(each("s recover", "s publish first", "s ingest other.grid --tile 2"))
      == refusal(
        "the catalog and the ledger disagree: remove the one that's wrong, and run recover"
      )
    remove_file("s/{name}")
    _ = output_of("s recover")
    expect files_in("s") == healthy
  })
}

// README.md gives this as the limit of the protection.
test "a store with neither a catalog nor a ledger has nothing published" with scenarios {
  with_tool(() => {
    write_old_store()
    remove_file("s/catalog")
    expect output_of("s list") == ""
    expect output_of("s recover") == "recovered 0 published runs\n"
  })
}

type Loss = catalog_removed | catalog_damaged | catalog_outdated | ledger_removed | ledger_damaged

// Publishes b and then a, and loses a file.
fn publish_and_suffer(loss: Loss) {
  publish_sample(Sample { run: "b", latitudes: [0], longitudes: [0], first_value: 100 })
  older = files_in("s")["catalog"]
  publish_sample(Sample { latitudes: [0], longitudes: [0] })
  match loss {
    :catalog_removed => remove_file("s/catalog")
    :catalog_damaged => damage("s/catalog")
    :catalog_outdated => write_file("s/catalog", older)
    :ledger_removed => remove_file("s/ledger")
    :ledger_damaged => damage("s/ledger")
  }
}

test "whatever fails, a recover that's run again ends the same" with scenarios {
  with_tool(() => {
    publish_and_suffer(each(Loss.all))
    simulate(() => { _ = run_command("s recover") })
    expect output_of("s recover") == "recovered 2 published runs\n"
    power_loss()
    expect output_of("s list") == "b 2027-01-06T00:00:00.000Z\na 2027-01-06T00:00:00.000Z latest\n"
    expect files_in("s")["ledger"] == files_in("s")["catalog"]
  })
}

test "a recover and another command at once act as if one ran after the other" with scenarios {
  set_time_limit(120s)
  other = each("s recover", "s publish next", "s ingest other.grid --tile 2", "s list")
  (first, second) = each(("s recover", other), (other, "s recover"))
  with_tool(() => {
    write_file("other.grid", Sample { first_value: 200 }.file())
    write_file("next.grid", Sample { run: "next", latitudes: [0], longitudes: [0] }.file())
    _ = output_of("s ingest next.grid")
    publish_and_suffer(each(:catalog_removed, :catalog_outdated, :ledger_removed))
    check_concurrent(first, second)
  })
}
