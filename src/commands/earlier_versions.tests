// Stores that earlier versions of the program wrote still work. Their files are here byte for byte,
// so don't make them with today's code.
import server/scenarios { check_all_or_nothing, run_command, write_file }
import ../main {
  csv_header, expect_to_need_recover, files_in, has_folder, lose, no_whole_run, output_of, refusal,
  with_tool,
}

// A run has one point, and a value at each hour from 0. Each value is four letters, and is a chunk.
// `issued` is a date and an hour.
fn write_old_run(run: Str, issued: Str, values: [Str], checksums: Str, seal: Str) {
  for number, value in values { write_file("s/runs/{run}/chunks/{number}", value) }
  hours = List.filled_by(values.size, hour => "{hour}.000000").join(",")
  write_file("s/runs/{run}/manifest", concat([
    "{seal}\n\{\"grid\":\{\"run\":\"{run}\",\"issued\":\"{issued}:00:00.000Z\",",
    "\"variables\":[\"t\"],\"hours\":[{hours}],\"levels\":[850.000000],\"latitudes\":[0.000000],",
    "\"longitudes\":[0.000000]},\"side\":256,\"checksums\":[{checksums}]}",
  ]))
}

// Writes the input for such a run as in.grid.
fn write_input(run: Str, issued: Str, values: [Str]) {
  hours = List.filled_by(values.size, hour => "{hour}").join(",")
  write_file("in.grid", concat([
    "\{\"run\":\"{run}\",\"issued\":\"{issued}:00:00Z\",\"variables\":[\"t\"],",
    "\"hours\":[{hours}],\"levels\":[850],\"latitudes\":[0],\"longitudes\":[0]}\n",
    values.join(""),
  ]))
}

// As the program wrote it before it kept a ledger. Of its four runs, two are published.
pub fn write_old_store() {
  write_old_run("first", "2027-01-06T00", ["AAAA"], "14934136162678488695", "40a83a2b6ef12a3b")
  write_old_run("corrected", "2027-01-06T00", ["CCCC"], "54065402187114691", "0121e4ec9f83e769")
  write_old_run("draft", "2027-01-06T06", ["EEEE"], "17614905367086330671", "cb4003f7ba85c57a")
  write_old_run("overnight", "2027-01-05T18", ["DDDD"], "17717040085086810772", "3e4a87f8bc3f19cf")
  write_file("s/catalog", concat([
    "6974e9eb101929ef\n",
    `{"entries":[`,
    `{"run":"first","issued":"2027-01-06T00:00:00.000Z","fingerprint":4659037772734081595},`,
    `{"run":"corrected","issued":"2027-01-06T00:00:00.000Z","fingerprint":81597973209016169}]}`,
  ]))
}

const old_list = "first 2027-01-06T00:00:00.000Z\ncorrected 2027-01-06T00:00:00.000Z latest\n"

test "a store with no ledger answers as before, and any publish or recover protects it"
    with scenarios {
  with_tool(() => {
    write_old_store()
    write_input("first", "2027-01-06T00", ["BBBB"])
    before = files_in("s")
    expect output_of("s list") == old_list
    expect output_of("s slice --run first") == csv_header + "first,t,0,850,0,0,12.078431\n"
    expect run_command("s ingest in.grid").exit_code == 1
    expect files_in("s") == before

    (command, exit_code) = each(("s recover", 0), ("s publish first", 0), ("s publish typo", 1))
    expect run_command(command).exit_code == exit_code
    lose("s/catalog")
    expect_to_need_recover("s ingest in.grid")
    expect output_of("s recover") == "recovered 2 published runs\n"
    expect output_of("s list") == old_list
  })
}

test "whatever fails, an earlier version's store keeps its runs as it gains a ledger"
    with scenarios {
  with_tool(() => {
    write_old_store()
    check_all_or_nothing("s publish overnight", reads: ["s list", "s slice"])
  })
}

test "an old store gains a ledger, and then survives a damaged catalog and an older one"
    with scenarios {
  with_tool(() => {
    write_old_store()
    expect output_of("s publish overnight") == "published overnight\n"

    write_file("s/catalog", "garbage\n")
    expect_to_need_recover("s list")
    write_input("first", "2027-01-06T00", ["BBBB"])
    expect_to_need_recover("s ingest in.grid")
    expect output_of("s recover") == "recovered 3 published runs\n"
    expect output_of("s list") == "overnight 2027-01-05T18:00:00.000Z\n{old_list}"

    write_file("s/catalog", concat([
      "a8f4da05014fc6e5\n",
      `{"entries":[`,
      `{"run":"first","issued":"2027-01-06T00:00:00.000Z","fingerprint":4659037772734081595}]}`,
    ]))

    write_input("corrected", "2027-01-06T00", ["BBBB"])
    expect run_command("s ingest in.grid")
      == refusal("run corrected is already published, from other input or with another --tile")
    expect output_of("s recover") == "recovered 3 published runs\n"
    expect output_of("s slice") == csv_header + "corrected,t,0,850,0,0,195.26274\n"
  })
}

// As the program wrote it before it could remove a run.
pub const catalog_of_four = concat([
  "347e1a01af5baf99\n",
  `{"entries":[`,
  `{"run":"first","issued":"2027-01-06T00:00:00.000Z","fingerprint":4659037772734081595},`,
  `{"run":"corrected","issued":"2027-01-06T00:00:00.000Z","fingerprint":81597973209016169},`,
  `{"run":"overnight","issued":"2027-01-05T18:00:00.000Z","fingerprint":4488549481008011727},`,
  `{"run":"typo","issued":"2072-01-06T06:00:00.000Z","fingerprint":1462413756930079958}]}`,
])

test "a catalog with no removals is saved as earlier versions saved it" with scenarios {
  with_tool(() => {
    write_file("s/ledger", catalog_of_four)
    _ = output_of("s recover")
    expect files_in("s")["catalog"] == catalog_of_four
  })
}

test "runs that are removed or pruned from an old store stay removed, and keep their names"
    with scenarios {
  with_tool(() => {
    write_old_store()
    write_old_run("draft", "2027-01-05T06", ["EEEE"], "17614905367086330671", "8e7b82f5f376f3e3")
    write_old_run("typo", "2072-01-06T06", ["BBBB"], "10109141728626873236", "144b899050763cd6")
    write_file("s/catalog", catalog_of_four)
    if each(true, false) { write_file("s/ledger", catalog_of_four) }

    expect output_of("s remove typo") == "removed typo\n"
    before = files_in("s")
    expect output_of("s prune --keep 1 --dry-run") == "would remove overnight\nwould remove first\n"
    expect files_in("s") == before
    expect output_of("s prune --keep 1") == "removed overnight\nremoved first\n"
    write_file("s/catalog", catalog_of_four)
    expect output_of("s recover") == "recovered 1 published runs\n"
    expect run_command("s slice --run overnight") == refusal("run overnight was removed")

    write_input("typo", "2027-01-06T06", ["BBBB"])
    expect run_command("s ingest in.grid") == refusal(
      "run typo was removed, but had been published from other input or with another --tile"
    )
    expect not ["typo", "overnight", "first"].any(run => has_folder(run))
    write_input("first", "2027-01-06T00", ["AAAA"])
    expect output_of("s ingest in.grid") == "ingested first: 1 chunks written, 0 kept\n"
    expect output_of("s prune --keep 1") == ""
    expect output_of("s list --all")
      == "corrected 2027-01-06T00:00:00.000Z latest\ndraft unpublished\nfirst unpublished\n"
  })
}

const catalog_of_three = concat([
  "c84ac25ca394656b\n",
  `{"entries":[`,
  `{"run":"early","issued":"2027-01-07T00:00:00.000Z","fingerprint":16890462875242213753},`,
  `{"run":"morning","issued":"2027-01-07T06:00:00.000Z","fingerprint":13039218434529993702},`,
  `{"run":"noon","issued":"2027-01-07T12:00:00.000Z","fingerprint":11453571317233505146}]}`,
])

test "an old store with a damaged run is pruned only as far as is safe, until that's mended"
    with scenarios {
  (a, b, c) = ("14934136162678488695", "10109141728626873236", "54065402187114691")
  with_tool(() => {
    for name in ["catalog", "ledger"] { write_file("s/{name}", catalog_of_three) }
    write_old_run("early", "2027-01-07T00", ["AAAA", "BBBB"], "{a},{b}", "ea66fa7edabc3179")
    write_old_run("morning", "2027-01-07T06", ["BBBB", "CCCC"], "{b},{c}", "b4f49c14dae2a3e6")
    write_old_run("noon", "2027-01-07T12", ["CCCC", "XXXX"], "{c},{a}", "9ef3426ded4e537a")
    expect run_command("s prune --keep 1") == no_whole_run("noon")
    expect run_command("s prune --keep 1 --dry-run") == no_whole_run("noon")
    expect output_of("s prune --keep 2") == "removed early\n"

    write_input("noon", "2027-01-07T12", ["CCCC", "AAAA"])
    write_file("s/runs/noon/manifest", "cut short")
    write_file("s/runs/noon/chunks/.rsync-partial/1", "AA")
    expect output_of("s ingest in.grid") == "ingested noon: 1 chunks written, 1 kept\n"
    expect output_of("s/. prune --keep 1") == "removed morning\n"

    write_input("early", "2027-01-07T00", ["AAAA", "BBBB"])
    write_file("fresh/runs/early/chunks", "not a folder")
    expect output_of("fresh ingest in.grid") == "ingested early: 2 chunks written, 0 kept\n"
  })
}
