// The gridstore command. It exits with 2 for a wrong command line, and with 1 for any other
// failure.
import cli
import io
import ./axes { LatitudeRange, Margin, Range }
import ./catalog { Keep }
import ./chunks
import ./grids { RunName, VariableName }
import ./ingest
import ./longitudes { Arc }
import ./output
import ./publish
import ./removal
import ./run_files
import ./slices { Query }
import ./store { Store }

// A run is published in just one way, which begins by checking its chunks. A recover adds none.
claim never uses store.save_record except [
  Store.add_to_catalog,
  Store.remove_from_catalog,
  Store.recover,
]

claim never uses Store.add_to_catalog except [publish.publish]

// Only a remove or a prune takes a run off the list, or deletes its folder.
claim never uses Store.remove_from_catalog except [removal.remove, removal.prune]
claim never uses store.Run.delete except [removal.remove, removal.prune]
claim never uses store.Run.delete_all_but_manifest_and_chunks except [removal.remove]

// Only an ingest, a publish, a removal and a recover change the store. A slice just takes a lock.
claim never uses files except [
  files.read,
  ingest.ingest,
  publish.publish,
  removal.remove,
  removal.prune,
  store.Run.hold,
  Store.recover,
]

// Keeps weather forecast runs in the folder STORE, and serves slices of them.
data Options { store: cli.File, command: Command }

type Command =
  | ingest(file: cli.File, IngestOptions)  // copy a run file in, or finish an interrupted ingest
  | publish(run: RunName)                  // check every chunk of a run, and show it to readers
  | list(ListOptions)                      // list the published runs
  | slice(SliceOptions)                    // print part of a published run
  | remove(run: RunName)                   // remove a run, published or not, and delete its files
  | prune(PruneOptions)                    // remove all but the last published runs
  | recover                                // put a missing, damaged or outdated catalog right

data IngestOptions {
  tile: chunks.Side = chunks.default_side,  // cut each field into chunks of N by N points
}

data ListOptions {
  all: Bool,  // also list the unpublished runs that have files in the store
}

data PruneOptions {
  keep: Keep,     // how many published runs stay
  dry_run: Bool,  // only say what would be removed
}

data SliceOptions {
  run: RunName?,                  // the run to read, in place of the latest
  variables: List<VariableName>,  // only this variable
  hours: Range?,                  // only these hours after the run was issued
  levels: Range?,                 // only these levels
  latitudes: LatitudeRange?,      // only these degrees north
  longitudes: Arc?,               // only these degrees east, such as 170:-170
  margin: Margin = 0,             // widen --lat and --lon by this many degrees on each side
  format: output.Format = :csv,   // print text, or the format that ingest reads
}

Options is cli.Cli { store as "STORE", command as "COMMAND" }
IngestOptions is cli.Cli { tile as "--tile N" }
ListOptions is cli.Cli
PruneOptions is cli.Cli { keep as "--keep N" }

SliceOptions is cli.Cli {
  run as "--run NAME",
  variables as "--variable NAME",
  hours as "--hours FROM:TO",
  levels as "--levels FROM:TO",
  latitudes as "--lat SOUTH:NORTH",
  longitudes as "--lon WEST:EAST",
  margin as "--margin DEG",
  format as "--format"
}

fn SliceOptions.query(self) -> Query {
  Query {
    run: @run,
    variables: @variables,
    hours: @hours,
    levels: @levels,
    latitudes: @latitudes.map(range => axes.widened(range, @margin)),
    longitudes: @longitudes.map(arc => longitudes.widened(arc, @margin)),
  }
}

// Drops a last "/." from the path. A Path would take that for a limit on the names added after it.
fn store_folder(given: cli.File) -> Path {
  if not given.text().ends_with("/.") { return given.path() }

  var names = given.setting().split_settings("/")
  while names.size > 1 and names.last() is some(name) and (name == "." or name == "") {
    _ = names.pop()
  }

  var folder = names[0]
  for name in names[1..] { folder = "{folder}/{name}" }
  if folder.is_empty() { "{given.setting()}/" } else { "{folder}" }
}

fn run(options: Options) {
  store = Store(store_folder(options.store))
  match options.command {
    :ingest(file, how) => {
      input = run_files.open(file.path())
      summary = ingest.ingest(store, input, how.tile)
      print("ingested {input.grid.run}: {summary.written} chunks written, {summary.kept} kept")
    }
    :publish(name) => {
      publish.publish(store, name)
      print("published {name}")
    }
    :list(asked) => list_runs(store, asked)
    :slice(asked) => output.print(slices.open(store, asked.query()), asked.format)
    :remove(name) => {
      removal.remove(store, name)
      print("removed {name}")
    }
    :prune(asked) => prune_runs(store, asked)
    :recover => print("recovered {store.recover().entries.size} published runs")
  }
}

fn list_runs(store: Store, asked: ListOptions) {
  catalog = store.read_catalog()
  latest = catalog.latest()
  for entry in catalog.in_order() {
    print("{entry.run} {entry.issued}{if entry == latest { " latest" } else { "" }}")
  }

  if asked.all {
    for name in store.unlisted_runs(catalog) { print("{name} unpublished") }
  }
}

fn prune_runs(store: Store, asked: PruneOptions) {
  claim never uses files except [files.read, removal.prune]
  claim if asked.dry_run { removal.prune never called }

  if asked.dry_run {
    for name in removal.dry_run(store, asked.keep) { print("would remove {name}") }
  } else {
    removal.prune(store, asked.keep, name => print("removed {name}"))
  }
}

// Unlike Console.print, this fails if the line is lost.
fn print(line: Str) { io.with_stdout(add => add("{line}\n")) }

fn main() -> u8 {
  options = cli.read<Options>("gridstore", reject_repeats: true) catch e { return cli.report(e) }
  run(options) catch e { return io.report(1, "gridstore: {e}") }
  0
}
