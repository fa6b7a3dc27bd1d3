// Knows where a store's files are, and is the only module that reads or writes them.
//
//     runs/NAME/chunks/N   the values of chunk N
//     runs/NAME/manifest   the run's Manifest, which is saved after all of its chunks
import io
import json
import ./chunks { Manifest }
import ./grids { RunName }
import ./sealed

pub type Store { folder: Path }

// A run's folder, which needn't exist yet.
pub type Run { pub readonly name: RunName, folder: Path }

pub fn Store.new(folder: Path) -> Store { Store { folder } }

pub fn Store.run(self, name: RunName) -> Run { Run { name, folder: "{@folder}/runs/{name}" } }

fn Run.chunks_folder(self) -> Path { "{@folder}/chunks" }
fn Run.chunk_path(self, number: Int) -> Path { "{@folder}/chunks/{number}" }
fn Run.manifest_path(self) -> Path { "{@folder}/manifest" }

// Each level has a call of its own, which makes its name durable even if a killed ingest made it.
pub fn Store.make_folders(self, run: Run) {
  io.make_folders(@folder)
  io.make_folders("{@folder}/runs")
  io.make_folders(run.folder)
  io.make_folders(run.chunks_folder())
}

// Waits until no other command is working on the run. A kill releases the lock.
pub fn Run.lock(self) -> io.Lock { io.lock("{@folder}/") }

// Returns a chunk's values, or none if its file is missing or isn't what the manifest lists.
pub fn Run.intact_chunk(self, manifest: Manifest, number: Int) -> List<u8>? {
  chunk = io.read(@chunk_path(number)) catch io.Error { reason: :missing, .. } { return none }
  if manifest.matches(number, chunk) { chunk } else { none }
}

// A chunk gets its name only after its bytes are synced. One sync at the end of an ingest would be
// quicker, but if it failed, the lost bytes would still read back and the next ingest would keep
// them.
pub fn Run.save_chunk(self, number: Int, chunk: [u8]) { io.save(@chunk_path(number), chunk) }

// Removes what isn't one of the manifest's chunks, such as a killed ingest's temporary files, or
// the last chunks of an earlier and larger input.
pub fn Run.remove_leftovers(self, manifest: Manifest) {
  for name in io.list_names(@chunks_folder()) {
    if name.parse_digits(10) is some(number) and number < manifest.checksums.size { continue }
    io.remove("{@chunks_folder()}/{name}", durable: false)
  }
}

// Makes the chunks' names durable. An ingest may have been killed just before it did that for one.
pub fn Run.sync_chunk_names(self) { io.sync(@chunks_folder()) }

pub fn Run.save_manifest(self, manifest: Manifest) {
  io.save(@manifest_path(), sealed.seal(json.encode(manifest)))
}

pub fn Run.remove_manifest(self) { io.remove(@manifest_path()) }
