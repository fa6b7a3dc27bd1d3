// A store's path may be spelled in more than one way.
import server/scenarios { run_command, write_file }
import ../main { delete_by_hand, output_of, tiny, with_tool }

test "a store's path may end in /." with scenarios {
  with_tool(() => {
    _ = output_of("s/. ingest a.grid")
    expect output_of("s/. publish a") == "published a\n"
  })
}

table Ending | text: Str {
  dot        | "/."
  two_dots   | "/./."
  slash_dot  | "//."
}

const every_command: List<Text> = [
  "list",
  "recover",
  "remove a",
  "prune --keep 1",
  "ingest b.grid",
  "publish b",
  "ingest a.grid",
  "list --all",
  "publish a",
  "slice",
  "prune --keep 1 --dry-run",
  "prune --keep 1",
  "recover",
  "remove a",
]

// The first few find no store, so their errors have its path.
test "every command answers for a path that ends in /. as it does without that" with scenarios {
  (store, ending) = (each("s", "deep/s", "/here/s", "."), each(Ending.all))
  with_tool(() => {
    write_file("b.grid", tiny("b", 100).file())
    plain = every_command.map(command => run_command("{store} {command}"))
    for name in ["s", "deep", "runs", "removing", "catalog", "ledger"] {
      delete_by_hand("./{name}")
    }

    expect every_command.map(command => run_command("{store}{ending.text} {command}")) == plain
  })
}
