// Knows where a store's files are, and is the only module that reads or writes them.
//
//     catalog              the Catalog. Replacing this file is what shows a run to readers
//     ledger               the same, but saved first. It's what protects a published run
//     runs/NAME/chunks/N   the values of chunk N
//     runs/NAME/manifest   the run's Manifest, which is saved after all of its chunks
//     runs/NAME/.new       an empty file, while an ingest fills a new folder that a link leads to
//     removing/NAME        an empty file, which marks a run whose files a removal has yet to delete
part links, store/clearing, store/contents, store/records

import file_details
import io
import json
import system
import unix { FileInfo }
import ./catalog { Catalog, Entry }
import ./chunks { Manifest, checksum }
import ./grids { RunName }
import ./problems { Problem }
import ./sealed

pub type Store { folder: Path }

// A run's folder, which needn't exist yet.
pub type Run { pub readonly name: RunName, folder: Path }

pub fn Store.new(folder: Path) -> Store { Store { folder } }

pub fn Store.run(self, name: RunName) -> Run { Run { name, folder: "{@folder}/runs/{name}" } }

fn Store.catalog_path(self) -> Path { "{@folder}/catalog" }
fn Store.ledger_path(self) -> Path { "{@folder}/ledger" }
fn Store.runs_folder(self) -> Path { "{@folder}/runs" }
fn Store.marks_folder(self) -> Path { "{@folder}/removing" }
fn Store.mark_path(self, name: RunName) -> Path { "{@folder}/removing/{name}" }
fn Run.lock_path(self) -> Path { "{@folder}/" }
fn Run.hold_path(self) -> Path { "{@folder}/chunks/" }
fn Run.chunks_folder(self) -> Path { "{@folder}/chunks" }
fn Run.chunk_path(self, number: Int) -> Path { "{@folder}/chunks/{number}" }
fn Run.copy_path(self) -> Path { "{@folder}/chunks/.copy" }
fn Run.manifest_path(self) -> Path { "{@folder}/manifest" }
fn Run.new_mark_path(self) -> Path { "{@folder}/.new" }

fn read_if_there(path: Path) -> List<u8>? {
  io.read(path) catch io.Error { reason: :missing, .. } { none }
}

// Waits until no other command is changing the catalog or the ledger. A command takes this after
// its runs' locks, and never waits for another while it has it.
pub fn Store.lock_records(self) -> io.Lock { io.lock("{@folder}/") }

// A mark tells the files that a killed removal left from those of a run that was ingested again. It
// means nothing while its run is published.
fn Store.mark(self, names: [RunName]) {
  claim never uses files except [io.make_folders, io.open_to_write, io.sync]

  io.make_folders(@marks_folder())
  for name in names { _ = io.open_to_write(@mark_path(name), durable: false) }
  io.sync(@marks_folder())
}

pub fn Store.marked_runs(self) -> List<RunName> { run_names_in(@marks_folder()) }

// A killed command may have cleared a mark that a power loss would bring back.
pub fn Store.sync_marks(self) { io.sync(@marks_folder()) }

pub fn Store.unmark(self, name: RunName) {
  claim never uses files except [files.read, io.remove]
  claim before io.remove(path, _) { path == @mark_path(name) }

  if io.exists(@marks_folder()) { io.remove(@mark_path(name)) }
}

// Returns the runs that have files in the store but aren't in this catalog, in byte order.
pub fn Store.unlisted_runs(self, catalog: Catalog) -> List<RunName> {
  listed = Set.of(catalog.entries.map(entry => entry.run))
  run_names_in(@runs_folder())
    .filter(name => not listed.has(name) and @run(name).has_files() and @may_own(@run(name)))
}

// A folder with no catalog or ledger may never have been a store, so a folder in its runs/ counts
// only if it looks like a run's.
pub fn Store.may_own(self, run: Run) -> Bool {
  @has_records()
    or run.is_link()
    or io.exists(run.manifest_path())
    or io.exists(run.chunks_folder())
}

fn run_names_in(folder: Path) -> List<RunName> {
  names = io.list_names(folder) catch io.Error { reason: :missing, .. } { return [] }
  names.filter_map(name => RunName.of(name))
}

fn Run.has_files(self) -> Bool {
  kind = io.stat_no_follow(@folder)?.kind
  if kind != :folder { return kind == :link }
  if io.exists(@manifest_path()) { return true }

  found = io.walk(@folder, _ => true) catch io.Error { reason: :missing, .. } { return false }
  found.any(entry => entry.stat.kind != :folder)
}

fn Run.is_link(self) -> Bool { io.stat_no_follow(@folder)?.kind == :link }

// True if the run has a folder, or a link to one that has its manifest. No slice or publish can use
// any other link.
pub fn Run.has_folder(self) -> Bool {
  if not @is_link() { return io.stat_no_follow(@folder)?.kind == :folder }

  manifest = @read_manifest() catch e {
    if e is io.Error(problem) and not is_dead_end(problem) { fail problem }
    none
  }

  manifest is not none
}

// True of the ways that a link fails if it dangles, loops, leaves its folder or leads to a file.
fn is_dead_end(problem: io.Error) -> Bool {
  problem.reason is :missing | :invalid | :denied | :not_folder
}

// True if the run's folder is a link, or is locked and has anything in it. An ingest makes it
// before it has its turn, so an empty one doesn't count.
pub fn Run.is_begun(self, is_locked: Bool) -> Bool {
  @is_link() or (is_locked and not io.list_names(@folder).is_empty())
}

// Deletes what's beside the run's manifest and chunks, for good. It follows no link.
pub fn Run.delete_strays(self) {
  claim never uses files except [files.read, io.remove_tree, io.sync]

  if @is_link() { return }
  for name in io.list_names(@folder) {
    if name != "manifest" and name != "chunks" {
      io.remove_tree("{@folder}/{name}", durable: false)
    }
  }

  io.sync(@folder)
}

// Deletes the run's folder once no slice holds it, and follows no link. If there was no folder to
// lock, then one that's there now is a later ingest's.
pub fn Run.delete(self, is_locked: Bool) {
  claim never uses files except [
    files.read,
    Run.wait_for_slices,
    io.remove_tree,
    io.remove,
    io.sync_parent,
  ]
  claim before io.remove(path, _) { path == @folder }
  claim before io.remove_tree(path, _) {
    path == @folder and is_locked and Run.wait_for_slices(self) returned _
  }

  claim if succeeds and is_locked { io.remove_tree(@folder, durable: true) returned _ }

  if is_locked {
    _slices = @wait_for_slices()
    io.remove_tree(@folder)
  } else if io.stat_no_follow(@folder) is some(found) and found.kind != :folder {
    io.remove(@folder)
  } else {
    // Whoever deleted it may not have made that durable.
    io.sync_parent(@folder) catch io.Error { reason: :missing, .. } {}
  }
}

// Keeps a removal from deleting the run's files. The lock is on the folder of chunks, since an
// ingest and a publish lock the one above. It needs no write access. Returns none if the folder is
// missing.
pub fn Run.hold(self) -> io.File? {
  claim never uses files except [files.read, io.File.lock]
  claim before io.File.lock(_, _, is_shared) { is_shared }

  folder = io.open(@hold_path()) catch io.Error { reason: :missing, .. } { return none }
  folder.lock(shared: true)
  folder
}

fn Run.wait_for_slices(self) -> io.Lock? {
  claim never uses files except [files.read, io.lock]
  claim before io.lock(path, _, is_shared) { path == @hold_path() and not is_shared }

  {
    // Such a link would have this wait for its own lock.
    if io.is_same_file(@hold_path(), @folder) { none } else { io.lock(@hold_path()) }
  } catch problem {
    if not is_dead_end(problem) { fail problem }
    none
  }
}

// Removes the run's folders if nothing is in them.
pub fn Run.remove_empty_folders(self) {
  claim never uses files except [io.remove_folder_if_empty]

  _ = io.remove_folder_if_empty(@chunks_folder())
  _ = io.remove_folder_if_empty(@folder)
}

// Each level has a call of its own, which makes its name durable even if a killed ingest made it.
// That also syncs a ledger that a killed publish left, so an ingest is never refused by one that a
// power loss could take back.
pub fn Store.make_folders(self, run: Run) {
  claim never uses files except [io.make_folders]
  claim if succeeds {
    is_made(@folder) and is_made(@runs_folder()) and is_made(run.folder)
  }

  io.make_folders(@folder)
  io.make_folders(@runs_folder())
  io.make_folders(run.folder)
}

spec fn is_made(folder: Path) -> Bool { io.make_folders(folder, durable: true) returned _ }

// Waits until no other command is working on the run. A kill releases the lock.
pub fn Run.lock(self) -> io.Lock {
  claim never uses files except [files.read, io.lock]
  claim if succeeds { io.lock(@lock_path(), shared: false) returned _ }

  // A removal may delete the folder during the wait, and an ingest may make another.
  loop {
    lock = io.lock(@lock_path())
    locked = match FileInfo.stat_of(lock.file) {
      :ok(details) => (details.device, details.inode)
      :failed(reason) => fail io.error(@folder, reason)
    }

    if io.stat(@folder) is some(now) and (now.device, now.inode) == locked { return lock }
  }
}

pub fn Run.lock_if_there(self) -> io.Lock? {
  if not @has_folder() { return none }
  @lock() catch io.Error { reason: :missing, .. } { none }
}

// Locks the run, and makes its folder if need be. Nothing goes in that until it's locked, since a
// removal may be emptying it.
pub fn Store.make_and_lock(self, run: Run) -> io.Lock {
  claim never uses files except [io.make_folders, Run.lock]
  claim if succeeds { Run.lock(run) returned _ }

  io.make_folders(@folder)
  loop {
    io.make_folders(run.folder, durable: false)
    return run.lock() catch io.Error { reason: :missing, .. } { continue }
  }
}
