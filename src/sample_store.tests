// Puts sample runs in the store s, and spoils their files, for tests that have a fake disk.
import file_details
import io
import system
import ./by_hand { put_file, put_folder, put_link }
import ./grids { RunName }
import ./ingest
import ./publish
import ./run_files
import ./samples { Sample }
import ./store { Store }

// The run has four chunks. Its input stays in in.grid.
pub fn ingest_sample(name: RunName, first_value: Int = 0) {
  io.save("in.grid", Sample { run: name, first_value }.file())
  _ = ingest.ingest(Store("s"), run_files.open("in.grid"), 2)
}

pub fn ingest_and_publish(name: RunName) {
  ingest_sample(name)
  publish.publish(Store("s"), name)
}

// A name in a run's folder.
pub table Spot | path: Str       | is_needed: Bool {
  manifest     | "manifest"      | true
  chunks       | "chunks"        | true
  first_chunk  | "chunks/0"      | true
  last_chunk   | "chunks/3"      | true
  look_alike   | "chunks/01"     | false
  extra_chunk  | "chunks/4"      | false
  stray        | "chunks/.stray" | false
}

// A run isn't whole without it.
pub type NeededSpot = Spot where it.is_needed

pub table Target | path: Str {
  nowhere        | "nowhere"
  own_folder     | "."
  above          | ".."
  far_above      | "../../.."
  first_chunk    | "0"
  look_alike     | "01"
  second_chunk   | "1"
  stray          | ".stray"
  other_run      | "/here/s/runs/b/chunks"
  other_chunk    | "/here/s/runs/b/chunks/0"
  outside        | "/here/in.grid"
}

pub type Obstacle = nothing | file | folder | pipe | link(Target)

// Replaces whatever is at the spot, unless the folder that it's in has gone.
pub fn put_in_the_way(run: Str, spot: Spot, obstacle: Obstacle) {
  is_among_chunks = spot.path.starts_with("chunks/")
  if is_among_chunks and io.stat_no_follow("s/runs/{run}/chunks")?.kind != :folder { return }

  at = system.any_path("s/runs/{run}/{spot.path}")
  io.remove_tree(at)
  match obstacle {
    :nothing => {}
    :file => put_file(at, "junk")
    :folder => put_folder(at)
    :pipe => file_details.make_pipe(at, 0o666)
    :link(target) => put_link(at, system.any_path(target.path))
  }
}
