// Readers see a run only once it's published, and that happens only when it's whole and on disk.
import json
import server/scenarios { check_all_or_nothing, power_loss, remove_file, run_command, write_file }
import ../chunks { Manifest }
import ../main {
  csv_header, damage, files_in, ingest_a, output_of, publish_first_and_its_correction,
  publish_sample, reads, refusal, with_tool,
}
import ../samples { Sample }
import ../sealed

test "only published runs are listed, in the order they were issued" with scenarios {
  with_tool(() => {
    expect run_command("s list") == refusal("\"s\": no such file or folder")
    _ = output_of(ingest_a)
    expect output_of("s list") == ""
    publish_sample(Sample { run: "noon", issued: "2027-01-06T12:00:00Z" })
    publish_sample(Sample { run: "dawn", issued: "2027-01-06T07:00:00+01:00" })
    expect output_of("s list")
      == "dawn 2027-01-06T06:00:00.000Z\nnoon 2027-01-06T12:00:00.000Z latest\n"
  })
}

test "of two runs that were issued together, the latest is the one published last" with scenarios {
  with_tool(() => {
    (first, second) = each(("a", "b"), ("b", "a"))
    publish_sample(Sample { run: first })
    publish_sample(Sample { run: second })
    _ = output_of("s publish {first}")
    expect output_of("s slice --lat 10 --lon 180") == csv_header + "{second},t,0,850,10,-180,0\n"
    expect output_of("s list")
      == "{first} 2027-01-06T00:00:00.000Z\n{second} 2027-01-06T00:00:00.000Z latest\n"
  })
}

test "after a killed remove, publishing the run that's still listed can make it the latest"
    with scenarios {
  with_tool(() => {
    publish_first_and_its_correction()
    before = files_in("s")
    _ = output_of("s remove first")
    for path, contents in before {
      if path != "ledger" { write_file("s/{path}", contents) }
    }

    issued = "2027-01-06T00:00:00.000Z"
    expect output_of("s list") == "first {issued}\ncorrected {issued} latest\n"
    _ = output_of("s publish first")
    expect output_of("s list") == "corrected {issued}\nfirst {issued} latest\n"
  })
}

test "a run that isn't whole can't be published" with scenarios {
  with_tool(() => {
    expect run_command("s publish a") == refusal("run a hasn't been ingested")
    _ = output_of(ingest_a)
    number = each(0..4)
    chunk = "s/runs/a/chunks/{number}"
    if each(true, false) { damage(chunk) } else { remove_file(chunk) }
    expect run_command("s publish a")
      == refusal("chunk {number} of run a is missing or damaged: ingest the run again")
    damage("s/runs/a/manifest")
    expect run_command("s publish a")
      == refusal("the manifest of run a is missing or damaged: ingest the run again")
    remove_file("s/runs/a/manifest")
    expect run_command("s publish a") == refusal("run a is incomplete: ingest it again")
    expect output_of("s list") == ""
  })
}

test "a manifest has to list exactly the chunks of its grid" with scenarios {
  with_tool(() => {
    _ = output_of(ingest_a)
    file = files_in("s")["runs/a/manifest"]
    var manifest = json.decode<Manifest>(sealed.unseal(file) else panic("it's intact"))
    count = each(0, 3, 5)
    write_file("s/runs/a/chunks/4", "more")
    manifest.checksums.push(chunks.checksum("more"))
    manifest.checksums.truncate(count)
    write_file("s/runs/a/manifest", sealed.seal(json.encode(manifest)))
    expect run_command("s publish a")
      == refusal("the manifest of run a is missing or damaged: ingest the run again")
    expect output_of("s list") == ""
  })
}

test "a run's folder that was copied in by hand can't be published as another run" with scenarios {
  with_tool(() => {
    write_file("other.grid", Sample { first_value: 100 }.file())
    _ = output_of("elsewhere ingest other.grid --tile 2")
    publish_sample(Sample {})
    name = each("a", "renamed")
    for path, contents in files_in("elsewhere/runs/a") {
      write_file("s/runs/{name}/{path}", contents)
    }

    damaged = refusal("the manifest of run {name} is missing or damaged: ingest the run again")
    expect run_command("s publish {name}") == damaged
    if name == "a" { expect run_command("s slice") == damaged }
  })
}

test "whatever fails, a published run is whole after a power loss" with scenarios {
  with_tool(() => {
    _ = output_of("fresh ingest a.grid --tile 2")
    _ = output_of("fresh publish a")
    simulate(() => {
      _ = run_command(ingest_a)
      _ = run_command("s publish a")
    })

    // This publishes whatever the faults have left, if it can.
    is_published = run_command("s publish a").exit_code == 0
    expect is_published or run_command("s list").stdout == ""
    power_loss()
    if is_published { expect output_of("s slice") == output_of("fresh slice") }
  })
}

test "whatever fails, a publish happens completely or not at all" with scenarios {
  with_tool(() => {
    publish_sample(Sample { run: "b", first_value: 100 })
    _ = output_of(ingest_a)
    check_all_or_nothing("s publish a", reads: reads)
  })
}

test "whatever fails, a store's first publish happens completely or not at all" with scenarios {
  with_tool(() => {
    _ = output_of(ingest_a)
    check_all_or_nothing("s publish a", reads: reads)
  })
}

test "an interrupted publish leaves its run unpublished, or protected and easy to finish"
    with scenarios {
  with_tool(() => {
    if each(false, true) { publish_sample(Sample { run: "b", first_value: 100 }) }
    _ = output_of(ingest_a)
    write_file("other.grid", Sample { first_value: 200 }.file())
    before = output_of("s list")
    finish = each("s publish a", "s recover")
    simulate(() => { _ = run_command("s publish a") })

    listed = output_of("s list")
    if run_command("s ingest other.grid --tile 2").exit_code == 0 {
      _ = output_of("s recover")
      expect listed == before and output_of("s list") == before
      return
    }

    _ = output_of(finish)
    power_loss()
    expect output_of("s slice --lat 10 --lon 180") == csv_header + "a,t,0,850,10,-180,0\n"
  })
}
