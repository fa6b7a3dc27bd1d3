// Commands that run at once act as if they took turns. recovering.tests has the same for a recover.
import tasks
import server/scenarios { check_concurrent, run_command, write_file }
import ../main {
  damage, delete_by_hand, ingest_a, output_of, publish_c_b_a, publish_sample, tiny, with_tool,
}
import ../samples { Sample }

table Concurrent | arguments: Str {
  ingest         | ingest_a
  replace        | "s ingest other.grid --tile 2"
  publish        | "s publish a"
  publish_next   | "s publish next"
  slice          | "s slice"
  list           | "s list"
}

test "two commands at once act as if one ran after the other" with scenarios {
  set_time_limit(120s)
  (first, second) = (each(Concurrent.all), each(Concurrent.all))
  with_tool(() => {
    publish_sample(Sample { run: "b", first_value: 100 })
    write_file("other.grid", Sample { first_value: 200 }.file())
    write_file("next.grid", Sample { run: "next", first_value: 300 }.file())
    _ = output_of("s ingest next.grid --tile 2")
    _ = output_of(ingest_a)
    check_concurrent(first.arguments, second.arguments)
  })
}

test "two inputs that race for one name are never mixed" with scenarios {
  with_tool(() => {
    write_file("other.grid", Sample { first_value: 200 }.file())
    var whole_slices = List<Text>()
    for name in ["a", "other"] {
      _ = output_of("only-{name} ingest {name}.grid")
      _ = output_of("only-{name} publish a")
      whole_slices.push(output_of("only-{name} slice"))
    }

    seen = simulate(only: [:slow, :process_crash], () => tasks.map(["a", "other"], name => {
      _ = run_command("s ingest {name}.grid --tile 2")
      _ = run_command("s publish a")
      run_command("s slice")
    }))

    // Whoever got a slice got the same one as a later reader does.
    for slice in seen.filter(ended => ended.exit_code == 0) {
      expect whole_slices.has(slice.stdout) and slice.stdout == output_of("s slice")
    }
  })
}

test "a store's first publish never looks like a lost catalog to another command" with scenarios {
  set_time_limit(120s)
  other = each("s list", "s recover", "s publish next", "s ingest next.grid")
  (first, second) = each(("s publish a", other), (other, "s publish a"))
  with_tool(() => {
    write_file("next.grid", Sample { run: "next", latitudes: [0], longitudes: [0] }.file())
    _ = output_of("s ingest next.grid")
    _ = output_of(ingest_a)
    check_concurrent(first, second)
  })
}

test "a remove and another command at once act as if one ran after the other" with scenarios {
  set_time_limit(120s)
  other = each("s slice", "s slice --run a", "s remove a", "s publish a", ingest_a, "s publish b")
  (first, second) = each(("s remove a", other), (other, "s remove a"))
  with_tool(() => {
    publish_sample(tiny("old", 100))
    publish_sample(tiny("a", 0))
    write_file("b.grid", tiny("b", 200).file())
    _ = output_of("s ingest b.grid")
    check_concurrent(first, second)
  })
}

test "a remove takes turns with an ingest, even if the run has no folder yet" with scenarios {
  set_time_limit(120s)
  (first, second) = each(("s remove a", ingest_a), (ingest_a, "s remove a"))
  with_tool(() => {
    publish_sample(tiny("old", 100))
    write_file("a.grid", tiny("a", 0).file())
    match each(0..3) {
      0 => {}
      1 => _ = output_of(ingest_a)
      else => {
        publish_sample(tiny("a", 0))
        delete_by_hand("s/runs/a")
      }
    }

    check_concurrent(first, second)
  })
}

test "a prune and another command at once act as if one ran after the other" with scenarios {
  set_time_limit(120s)
  prune = "s prune --keep 1"
  other = each(
    prune,
    "s remove a",
    "s publish b",
    "s ingest b.grid --tile 2",
    "s slice --run b",
    "s recover",
  )
  (first, second) = each((prune, other), (other, prune))
  with_tool(() => {
    publish_c_b_a()
    check_concurrent(first, second)
  })
}

test "a prune and a command that changes its last whole run act as if they took turns"
    with scenarios {
  set_time_limit(120s)
  prune = "s prune --keep 2"
  other = each("s remove b", "s ingest a.grid --tile 2")
  (first, second) = each((prune, other), (other, prune))
  with_tool(() => {
    publish_sample(tiny("d", 3))
    publish_c_b_a()
    damage("s/runs/a/chunks/0")
    check_concurrent(first, second)
  })
}

test "commands take turns, whether or not the store's path ends in /." with scenarios {
  set_time_limit(120s)
  (first, second) = each(("s/. publish b", "s remove a"), ("s remove a", "s/. publish b"))
  with_tool(() => {
    publish_sample(tiny("a", 0))
    write_file("b.grid", tiny("b", 100).file())
    _ = output_of("s ingest b.grid")
    check_concurrent(first, second)
    expect run_command("s/. recover").exit_code == 0
  })
}
