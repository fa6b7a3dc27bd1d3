// Plays generated histories of commands and lost records, and compares each answer with a model.
import server/scenarios { read_file_bytes, remove_file, run_command, write_file }
import ../main {
  csv_header, damage, expect_to_need_recover, files_in, has_folder, output_of, reads, refusal,
  with_tool,
}
import ../samples { Sample }

// The first two tie for the latest.
table Name | issued: Str {
  a        | "2027-01-06T06:00:00.000Z"
  b        | "2027-01-06T06:00:00.000Z"
  early    | "2027-01-06T00:00:00.000Z"
}

data Input { run: Name, is_other: Bool }

fn Input.value(self) -> Int {
  Int(@run) * 10 + if @is_other { 1 } else { 0 }
}

fn Input.sample(self) -> Sample {
  Sample {
    run: @run.name,
    issued: @run.issued,
    latitudes: [0],
    longitudes: [0],
    first_value: @value(),
  }
}

fn Input.csv(self) -> Text { csv_header + "{@run.name},t,0,850,0,0,{@value()}\n" }

type Event =
  | ingest(Input)
  | publish(Name)
  | ingest_and_publish(Input)
  | remove_catalog
  | damage_catalog
  | restore_catalog(backup: u8)
  | recover
  | remove(Name)
  | prune(keeps_two: Bool)
  | lose_ledger(LedgerLoss)

type LedgerLoss = removed | damaged | restored(backup: u8)
type Events = List<Event> where it.size <= 24

// A catalog's runs, and how many removals came before it.
data Listing { runs: List<Input> = [], removals: Int = 0 }

// What the operator knows of the store, by the rules in NOTES.md and README.md.
data History {
  ingested: Map<Text, Input> = Map(),
  published: List<Input> = [],
  removed: List<Input> = [],                // each removal of a published run
  listed: Listing? = Listing {},            // what the catalog has, or none if it's lost
  backups: List<(List<u8>, Listing)> = [],  // each catalog so far
}

fn History.note_new_catalog(edit self) {
  listing = Listing { runs: @published, removals: @removed.size }
  @listed = listing
  if read_file_bytes("s/catalog") is some(file) { @backups.push((file, listing)) }
}

fn History.ingest(edit self, input: Input) {
  write_file("in.grid", input.sample().file())
  if @listed is none { return expect_to_need_recover("s ingest in.grid") }

  is_refused = (@published + @removed).any(other => other.run == input.run and other != input)
  expect run_command("s ingest in.grid").exit_code == if is_refused { 1 } else { 0 }
  if not is_refused { @ingested[input.run.name] = input }
}

fn History.publish(edit self, run: Name) {
  command = "s publish {run.name}"
  if @listed is none { return expect_to_need_recover(command) }

  expect run_command(command).exit_code == if @ingested.has(run.name) { 0 } else { 1 }
  input = @ingested.get(run.name) else return
  if not @published.has(input) { @published.push(input) }
  @note_new_catalog()
}

// Follows a remove or a prune that has succeeded.
fn History.note_removals(edit self, runs: [Name]) {
  has_saved =
    @listed?.removals != @removed.size or (@published + @removed).any(input => runs.has(input.run))
  for run in runs {
    expect not has_folder(run.name)
    _ = @ingested.swap_remove(run.name)
    if @published.find_where(input => input.run == run) is some(at) {
      @removed.push(@published.remove(at))
    }
  }

  if has_saved { @note_new_catalog() }
}

fn History.remove(edit self, run: Name) {
  command = "s remove {run.name}"
  if @listed is none { return expect_to_need_recover(command) }

  if @ingested.has(run.name) or @removed.any(input => input.run == run) {
    expect output_of(command) == "removed {run.name}\n"
    @note_removals([run])
  } else {
    expect run_command(command) == refusal("no run is named {run.name}")
  }
}

fn History.prune(edit self, keep: Int) {
  command = "s prune --keep {keep}"
  if @listed is none { return expect_to_need_recover(command) }

  var runs = @published.map(input => input.run).sorted_by(run => run.issued)
  for _ in 0..keep { _ = runs.pop() }
  expect output_of("{command} --dry-run") == runs.map(run => "would remove {run.name}\n").join("")
  expect output_of(command) == runs.map(run => "removed {run.name}\n").join("")
  @note_removals(runs)
}

// Only one of the two files is lost at a time.
fn History.lose_ledger(edit self, loss: LedgerLoss) {
  @recover()
  match loss {
    :removed => remove_file("s/ledger")
    :damaged => damage("s/ledger")
    :restored(backup) => write_file("s/ledger", @backups[Int(backup) % @backups.size].0)
  }

  @recover()
}

fn History.recover(edit self) {
  expect output_of("s recover") == "recovered {@published.size} published runs\n"
  @note_new_catalog()
}

fn History.play(edit self, event: Event) {
  match event {
    :ingest(input) => @ingest(input)
    :publish(run) => @publish(run)
    :ingest_and_publish(input) => {
      @ingest(input)
      @publish(input.run)
    }
    :recover => @recover()
    :remove(run) => @remove(run)
    :prune(keeps_two) => @prune(if keeps_two { 2 } else { 1 })
    _ if @backups.is_empty() => {}  // There's no catalog yet.
    :lose_ledger(loss) => @lose_ledger(loss)
    :remove_catalog => {
      if files_in("s").has("catalog") { remove_file("s/catalog") }
      @listed = none
    }
    :damage_catalog => {
      write_file("s/catalog", "garbage\n")
      @listed = none
    }
    :restore_catalog(backup) => {
      (file, listing) = @backups[Int(backup) % @backups.size]
      write_file("s/catalog", file)
      @listed = listing
    }
  }
}

fn History.check_answers(self) {
  listing = @listed else {
    for command in reads { expect_to_need_recover(command) }
    return
  }

  in_order = listing.runs.sorted_by(input => input.run.issued)
  var lines = ""
  for input in in_order {
    is_latest = input == in_order.last()
    lines.add("{input.run.name} {input.run.issued}{if is_latest { " latest" } else { "" }}\n")

    // An older catalog may list a run whose files are gone.
    if not @ingested.has(input.run.name) {
      expect run_command("s slice --run {input.run.name}") == refusal(
        "the manifest of run {input.run.name} is missing or damaged: ingest the run again"
      )
      continue
    }

    expect output_of("s slice --run {input.run.name}") == input.csv()
    if is_latest { expect output_of("s slice") == input.csv() }
  }

  expect output_of("s list") == lines
  for name in @ingested.keys().sorted() {
    if not in_order.any(input => input.run.name == name) { lines.add("{name} unpublished\n") }
  }

  expect output_of("s list --all") == lines
}

test "whatever happens to the catalog, published runs keep their values and their order" (
  events: Events,
  starts_full: Bool,
) with scenarios {
  set_time_limit(120s)
  with_tool(() => {
    var history = History {}
    history.ingest(Input { run: :a, is_other: false })
    if starts_full {
      for run in Name.all {
        history.play(:ingest_and_publish(Input { run, is_other: false }))
      }
    }

    for event in events {
      history.play(event)
      history.check_answers()
    }

    history.recover()
    history.check_answers()
  })
}
