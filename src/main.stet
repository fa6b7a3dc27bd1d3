// The gridstore command. It exits with 2 for a wrong command line, and with 1 for any other
// failure.
import cli
import io
import ./chunks
import ./grids { RunName }
import ./ingest
import ./publish
import ./run_files
import ./store { Store }

// Keeps weather forecast runs in the folder STORE, and serves slices of them.
data Options { store: cli.File, command: Command }

type Command =
  | ingest(file: cli.File, IngestOptions)  // copy a run file in, or finish an interrupted ingest
  | publish(run: RunName)                  // check every chunk of a run, and show it to readers
  | list                                   // list the published runs

data IngestOptions {
  tile: chunks.Side = chunks.default_side,  // cut each field into chunks of N by N points
}

Options is cli.Cli { store as "STORE", command as "COMMAND" }
IngestOptions is cli.Cli { tile as "--tile N" }

fn run(options: Options) {
  store = Store(options.store.path())
  match options.command {
    :ingest(file, how) => {
      input = run_files.open(file.path())
      summary = ingest.ingest(store, input, how.tile)
      Console.print(
        "ingested {input.grid.run}: {summary.written} chunks written, {summary.kept} kept"
      )
    }
    :publish(name) => {
      publish.publish(store, name)
      Console.print("published {name}")
    }
    :list => list_runs(store)
  }
}

fn list_runs(store: Store) {
  catalog = store.read_catalog()
  latest = catalog.latest()
  for entry in catalog.entries.sorted_by(entry => entry.issued) {
    Console.print("{entry.run} {entry.issued}{if entry == latest { " latest" } else { "" }}")
  }
}

fn main() -> u8 {
  options = cli.read<Options>("gridstore") catch e { return cli.report(e) }
  run(options) catch e { return io.report(1, "gridstore: {e}") }
  0
}
