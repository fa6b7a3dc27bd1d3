// Knows where a store's files are, and is the only module that reads or writes them.
//
//     catalog              the Catalog. Replacing this file is what shows a run to readers
//     ledger               the same, but saved first. It's what protects a published run
//     runs/NAME/chunks/N   the values of chunk N
//     runs/NAME/manifest   the run's Manifest, which is saved after all of its chunks
//     runs/NAME/.new       an empty file, while an ingest fills a new folder that a link leads to
//     removing/NAME        an empty file, which marks a run whose files a removal has yet to delete
part links, store/records

import file_details
import io
import json
import system
import unix { FileInfo }
import ./catalog { Catalog, Entry }
import ./chunks { Manifest, checksum }
import ./grids { RunName }
import ./problems { Problem }
import ./sealed

pub type Store { folder: Path }

// A run's folder, which needn't exist yet.
pub type Run { pub readonly name: RunName, folder: Path }

pub fn Store.new(folder: Path) -> Store { Store { folder } }

pub fn Store.run(self, name: RunName) -> Run { Run { name, folder: "{@folder}/runs/{name}" } }

fn Store.catalog_path(self) -> Path { "{@folder}/catalog" }
fn Store.ledger_path(self) -> Path { "{@folder}/ledger" }
fn Store.runs_folder(self) -> Path { "{@folder}/runs" }
fn Store.marks_folder(self) -> Path { "{@folder}/removing" }
fn Store.mark_path(self, name: RunName) -> Path { "{@folder}/removing/{name}" }
fn Run.lock_path(self) -> Path { "{@folder}/" }
fn Run.hold_path(self) -> Path { "{@folder}/chunks/" }
fn Run.chunks_folder(self) -> Path { "{@folder}/chunks" }
fn Run.chunk_path(self, number: Int) -> Path { "{@folder}/chunks/{number}" }
fn Run.copy_path(self) -> Path { "{@folder}/chunks/.copy" }
fn Run.manifest_path(self) -> Path { "{@folder}/manifest" }
fn Run.new_mark_path(self) -> Path { "{@folder}/.new" }

fn read_if_there(path: Path) -> List<u8>? {
  io.read(path) catch io.Error { reason: :missing, .. } { none }
}

// Waits until no other command is changing the catalog or the ledger. A command takes this after
// its runs' locks, and never waits for another while it has it.
pub fn Store.lock_records(self) -> io.Lock { io.lock("{@folder}/") }

// A mark tells the files that a killed removal left from those of a run that was ingested again. It
// means nothing while its run is published.
fn Store.mark(self, names: [RunName]) {
  claim never uses files except [io.make_folders, io.open_to_write, io.sync]

  io.make_folders(@marks_folder())
  for name in names { _ = io.open_to_write(@mark_path(name), durable: false) }
  io.sync(@marks_folder())
}

pub fn Store.marked_runs(self) -> List<RunName> { run_names_in(@marks_folder()) }

// A killed command may have cleared a mark that a power loss would bring back.
pub fn Store.sync_marks(self) { io.sync(@marks_folder()) }

pub fn Store.unmark(self, name: RunName) {
  claim never uses files except [files.read, io.remove]
  claim before io.remove(path, _) { path == @mark_path(name) }

  if io.exists(@marks_folder()) { io.remove(@mark_path(name)) }
}

// Returns the runs that have files in the store but aren't in this catalog, in byte order.
pub fn Store.unlisted_runs(self, catalog: Catalog) -> List<RunName> {
  listed = Set.of(catalog.entries.map(entry => entry.run))
  run_names_in(@runs_folder())
    .filter(name => not listed.has(name) and @run(name).has_files() and @may_own(@run(name)))
}

// A folder with no catalog or ledger may never have been a store, so a folder in its runs/ counts
// only if it looks like a run's.
pub fn Store.may_own(self, run: Run) -> Bool {
  @has_records()
    or run.is_link()
    or io.exists(run.manifest_path())
    or io.exists(run.chunks_folder())
}

fn run_names_in(folder: Path) -> List<RunName> {
  names = io.list_names(folder) catch io.Error { reason: :missing, .. } { return [] }
  names.filter_map(name => RunName.of(name))
}

fn Run.has_files(self) -> Bool {
  kind = io.stat_no_follow(@folder)?.kind
  if kind != :folder { return kind == :link }
  if io.exists(@manifest_path()) { return true }

  found = io.walk(@folder, _ => true) catch io.Error { reason: :missing, .. } { return false }
  found.any(entry => entry.stat.kind != :folder)
}

fn Run.is_link(self) -> Bool { io.stat_no_follow(@folder)?.kind == :link }

// True if the run has a folder, or a link to one that has its manifest. No slice or publish can use
// any other link.
pub fn Run.has_folder(self) -> Bool {
  if not @is_link() { return io.stat_no_follow(@folder)?.kind == :folder }

  manifest = @read_manifest() catch e {
    if e is io.Error(problem) and not is_dead_end(problem) { fail problem }
    none
  }

  manifest is not none
}

// True of the ways that a link fails if it dangles, loops, leaves its folder or leads to a file.
fn is_dead_end(problem: io.Error) -> Bool {
  problem.reason is :missing | :invalid | :denied | :not_folder
}

// True if the run's folder is a link, or is locked and has anything in it. An ingest makes it
// before it has its turn, so an empty one doesn't count.
pub fn Run.is_begun(self, is_locked: Bool) -> Bool {
  @is_link() or (is_locked and not io.list_names(@folder).is_empty())
}

// Deletes what's beside the run's manifest and chunks, for good. It follows no link.
pub fn Run.delete_strays(self) {
  claim never uses files except [files.read, io.remove_tree, io.sync]

  if @is_link() { return }
  for name in io.list_names(@folder) {
    if name != "manifest" and name != "chunks" {
      io.remove_tree("{@folder}/{name}", durable: false)
    }
  }

  io.sync(@folder)
}

// Deletes the run's folder once no slice holds it, and follows no link. If there was no folder to
// lock, then one that's there now is a later ingest's.
pub fn Run.delete(self, is_locked: Bool) {
  claim never uses files except [
    files.read,
    Run.wait_for_slices,
    io.remove_tree,
    io.remove,
    io.sync_parent,
  ]
  claim before io.remove(path, _) { path == @folder }
  claim before io.remove_tree(path, _) {
    path == @folder and is_locked and Run.wait_for_slices(self) returned _
  }

  claim if succeeds and is_locked { io.remove_tree(@folder, durable: true) returned _ }

  if is_locked {
    _slices = @wait_for_slices()
    io.remove_tree(@folder)
  } else if io.stat_no_follow(@folder) is some(found) and found.kind != :folder {
    io.remove(@folder)
  } else {
    // Whoever deleted it may not have made that durable.
    io.sync_parent(@folder) catch io.Error { reason: :missing, .. } {}
  }
}

// Keeps a removal from deleting the run's files. The lock is on the folder of chunks, since an
// ingest and a publish lock the one above. It needs no write access. Returns none if the folder is
// missing.
pub fn Run.hold(self) -> io.File? {
  claim never uses files except [files.read, io.File.lock]
  claim before io.File.lock(_, _, is_shared) { is_shared }

  folder = io.open(@hold_path()) catch io.Error { reason: :missing, .. } { return none }
  folder.lock(shared: true)
  folder
}

fn Run.wait_for_slices(self) -> io.Lock? {
  claim never uses files except [files.read, io.lock]
  claim before io.lock(path, _, is_shared) { path == @hold_path() and not is_shared }

  {
    // Such a link would have this wait for its own lock.
    if io.is_same_file(@hold_path(), @folder) { none } else { io.lock(@hold_path()) }
  } catch problem {
    if not is_dead_end(problem) { fail problem }
    none
  }
}

// Removes the run's folders if nothing is in them.
pub fn Run.remove_empty_folders(self) {
  claim never uses files except [io.remove_folder_if_empty]

  _ = io.remove_folder_if_empty(@chunks_folder())
  _ = io.remove_folder_if_empty(@folder)
}

// Each level has a call of its own, which makes its name durable even if a killed ingest made it.
// That also syncs a ledger that a killed publish left, so an ingest is never refused by one that a
// power loss could take back.
pub fn Store.make_folders(self, run: Run) {
  claim never uses files except [io.make_folders]
  claim if succeeds {
    is_made(@folder) and is_made(@runs_folder()) and is_made(run.folder)
  }

  io.make_folders(@folder)
  io.make_folders(@runs_folder())
  io.make_folders(run.folder)
}

// It first removes whatever has that name and can't serve as the folder.
pub fn Run.make_chunks_folder(self) {
  claim never uses files except [files.read, io.remove, io.make_folders]
  claim before io.remove(path, _) { path == @chunks_folder() }
  claim if succeeds { is_made(@chunks_folder()) }

  folder = @chunks_folder()
  if io.exists(folder) and (@leads_to(folder) != :folder or io.is_same_file(folder, @folder)) {
    io.remove(folder)
  }

  io.make_folders(folder)
}

spec fn is_made(folder: Path) -> Bool { io.make_folders(folder, durable: true) returned _ }

// Waits until no other command is working on the run. A kill releases the lock.
pub fn Run.lock(self) -> io.Lock {
  claim never uses files except [files.read, io.lock]
  claim if succeeds { io.lock(@lock_path(), shared: false) returned _ }

  // A removal may delete the folder during the wait, and an ingest may make another.
  loop {
    lock = io.lock(@lock_path())
    locked = match FileInfo.stat_of(lock.file) {
      :ok(details) => (details.device, details.inode)
      :failed(reason) => fail io.error(@folder, reason)
    }

    if io.stat(@folder) is some(now) and (now.device, now.inode) == locked { return lock }
  }
}

pub fn Run.lock_if_there(self) -> io.Lock? {
  if not @has_folder() { return none }
  @lock() catch io.Error { reason: :missing, .. } { none }
}

// Locks the run, and makes its folder if need be. Nothing goes in that until it's locked, since a
// removal may be emptying it.
pub fn Store.make_and_lock(self, run: Run) -> io.Lock {
  claim never uses files except [io.make_folders, Run.lock]
  claim if succeeds { Run.lock(run) returned _ }

  io.make_folders(@folder)
  loop {
    io.make_folders(run.folder, durable: false)
    return run.lock() catch io.Error { reason: :missing, .. } { continue }
  }
}

// True if the chunk's file was read, and had the checksum that the manifest lists.
pub spec fn Run.found_intact(self, manifest: Manifest, number: Int) -> Bool {
  0 <= number < manifest.checksums.size and any io.read(path, _) returned bytes {
    path == @chunk_path(number) and checksum(bytes) == manifest.checksums[number]
  }
}

// True if the chunk's file was looked for, and was missing or had another checksum.
pub spec fn Run.found_wanting(self, manifest: Manifest, number: Int) -> Bool {
  (any io.read(path, _) failed problem {
    path == @chunk_path(number) and problem.reason is :missing
  })
    or any io.read(path, _) returned bytes {
      path == @chunk_path(number) and manifest.checksums.get(number) != checksum(bytes)
    }
}

// Returns a chunk's values, or none if its file is missing or isn't what the manifest lists.
pub fn Run.intact_chunk(self, manifest: Manifest, number: Int) -> List<u8>? {
  claim if succeeds {
    if result is none { @found_wanting(manifest, number) } else { @found_intact(manifest, number) }
  }

  chunk = try read_if_there(@chunk_path(number))
  if manifest.matches(number, chunk) { chunk } else { none }
}

pub fn Run.read_chunk(self, manifest: Manifest, number: Int) -> List<u8> {
  claim if succeeds { @found_intact(manifest, number) }
  claim if succeeds {
    0 <= number < manifest.checksums.size and checksum(result) == manifest.checksums[number]
  }

  @intact_chunk(manifest, number) else fail Problem.damaged_chunk(@name, number)
}

// A chunk gets its name only after its bytes are synced. One sync at the end of an ingest would be
// quicker, but if it failed, the lost bytes would still read back and the next ingest would keep
// them.
pub fn Run.save_chunk(self, manifest: Manifest, number: Int, chunk: [u8]) {
  proved require 0 <= number < manifest.checksums.size
  proved require checksum(chunk) == manifest.checksums[number]
  claim never uses files except [io.save]
  claim before io.save(path, bytes, durable) {
    path == @chunk_path(number) and bytes == chunk and durable
  }

  claim if succeeds { io.save returned _ }

  io.save(@chunk_path(number), chunk)
}

// Clears whatever would stop the manifest or one of its chunks from being read or saved.
pub fn Run.make_way(self, manifest: Manifest) {
  claim never uses files except [files.read, Run.make_plain]

  @make_plain(@manifest_path())
  for entry in io.list(@chunks_folder()) {
    number = chunk_named(manifest, entry.name) else continue
    if entry.stat.kind == :link and @links_to_twin(manifest, number) { continue }
    if entry.stat.kind != :file { @make_plain(@chunk_path(number)) }
  }
}

fn chunk_named(manifest: Manifest, name: Str) -> Int? {
  number = try name.parse_digits(10)
  if number < manifest.checksums.size and name == "{number}" { Int(number) } else { none }
}

// True if the chunk's link names an intact chunk with the same values. An ingest may change or
// delete whatever any other link leads to.
fn Run.links_to_twin(self, manifest: Manifest, number: Int) -> Bool {
  target = file_details.link_target(@chunk_path(number)).utf8_lossy()
  twin = chunk_named(manifest, target) else return false
  manifest.checksums[twin] == manifest.checksums[number]
    and io.stat_no_follow(@chunk_path(twin))?.kind == :file
    and @intact_chunk(manifest, twin) is not none
}

// Leaves a plain file at the path, or nothing. A link to a file is swapped for a copy in one step,
// since slices may be reading through it.
fn Run.make_plain(self, path: Path) {
  claim never uses files except [files.read, io.remove_tree, io.save, io.rename]

  // It never removes or replaces a plain file, other than its own copy.
  claim before io.remove_tree(removed, _) {
    removed == @copy_path() or (removed == path and was_not_plain(path))
  }

  claim before io.save(saved, _, _) { saved == @copy_path() }
  claim before io.rename(from, to, _) {
    from == @copy_path() and to == path and was_not_plain(path)
  }

  found = io.stat_no_follow(path) else return
  if found.kind == :file { return }
  if @leads_to(path) != :file { return io.remove_tree(path) }

  contents = io.read(path)
  io.remove_tree(@copy_path(), durable: false)
  io.save(@copy_path(), contents)
  io.rename(@copy_path(), path)
}

spec fn was_not_plain(path: Path) -> Bool {
  any io.stat_no_follow(seen) returned some(found) { seen == path and found.kind != :file }
}

fn Run.leads_to(self, path: Path) -> system.FileKind? {
  // The runtime would refuse a link that plainly leaves, but it would log advice on allowing it.
  if io.stat_no_follow(path)?.kind == :link {
    target = file_details.link_target(path)
    is_elsewhere = target.starts_with("/") and not target.contains("/{@name}/")
    if is_elsewhere or target.starts_with("../") { return none }
  }

  io.stat(path)?.kind catch problem {
    if not is_dead_end(problem) { fail problem }
    none
  }
}

// Removes what isn't one of the manifest's chunks, such as a killed ingest's temporary files, or
// the last chunks of an earlier and larger input.
pub fn Run.remove_leftovers(self, manifest: Manifest) {
  claim never uses files except [files.read, Run.remove_leftover]
  claim before Run.remove_leftover(run, name) {
    run == self and every number in 0..manifest.checksums.size { name != "{number}" }
  }

  for name in io.list_names(@chunks_folder()) {
    if chunk_named(manifest, name) is none { @remove_leftover(name) }
  }
}

fn Run.remove_leftover(self, name: Str) {
  io.remove_tree("{@chunks_folder()}/{name}", durable: false)
}

// Makes the names of the run's files durable. An ingest may have been killed just before it did
// that for one of them.
pub fn Run.sync_names(self) {
  claim never uses files except [io.sync]
  claim if succeeds {
    io.sync(@chunks_folder()) returned _ and io.sync(@folder) returned _
  }

  io.sync(@chunks_folder())
  io.sync(@folder)
}

// True if all that's in the run's folder was synced, and so was each name on the way to it.
pub spec fn Store.has_synced(self, run: Run) -> Bool {
  io.sync_tree(run.folder) returned _
    and io.sync_parent(run.folder) returned _
    and io.sync_parent(@runs_folder()) returned _
    and io.sync_parent(@folder) returned _
}

// Makes the whole run durable. Its files may have been copied in by a program that doesn't sync.
pub fn Store.sync_run(self, run: Run) {
  claim never uses files except [io.sync_tree, io.sync_parent]
  claim if succeeds { @has_synced(run) }

  io.sync_tree(run.folder)
  io.sync_parent(run.folder)
  io.sync_parent(@runs_folder())
  io.sync_parent(@folder)
}

// True if the run's manifest file was read, and held this manifest in bytes with this checksum.
pub spec fn Run.has_read(self, manifest: Manifest, fingerprint: u64) -> Bool {
  any io.read(path, _) returned file {
    path == @manifest_path()
      and sealed.unseal(file) is some(contents)
      and checksum(contents) == fingerprint
      and json.means_as_saved(json.unmarked(contents), manifest)
  }
}

// Returns the manifest and its fingerprint, or none if the last ingest didn't finish.
pub fn Run.read_manifest(self) -> (Manifest, u64)? {
  claim if succeeds and result is some((manifest, fingerprint)) {
    @has_read(manifest, fingerprint)
      and manifest.grid.run == @name
      and manifest.checksums.size == manifest.layout().chunk_count()
  }

  file = try read_if_there(@manifest_path())
  contents = sealed.unseal(file) else fail Problem.damaged_manifest(@name)
  manifest = json.decode_saved<Manifest>(contents)
  if manifest.grid.run != @name or not manifest.is_complete() {
    fail Problem.damaged_manifest(@name)
  }

  (manifest, checksum(contents))
}

// Fails unless the run's manifest is the one that was published.
pub fn Run.published_manifest(self, entry: Entry) -> Manifest {
  claim if succeeds {
    @has_read(result, entry.fingerprint) and result.grid.run == @name
  }

  (manifest, fingerprint) = @read_manifest() else fail Problem.damaged_manifest(@name)
  if fingerprint != entry.fingerprint { fail Problem.damaged_manifest(@name) }
  manifest
}

// True if the manifest that was published was read, and so was each of its chunks.
pub spec fn Run.found_whole(self, entry: Entry) -> Bool {
  any Run.published_manifest(run, asked) returned manifest {
    run == self and asked == entry and every number in 0..manifest.checksums.size {
      Run.read_chunk(self, manifest, number) returned _
    }
  }
}

// Reads the whole run. A file that can't be read counts as damage, unless that may pass.
pub fn Run.is_whole(self, entry: Entry) -> Bool {
  claim if succeeds and result { @found_whole(entry) }

  {
    manifest = @published_manifest(entry)
    for number in 0..manifest.checksums.size {
      invariant every at in 0..number { Run.read_chunk(self, manifest, at) returned _ }

      _ = @read_chunk(manifest, number)
    }

    true
  } catch e {
    if e is io.Error(problem) and problem.reason.is_transient() { fail problem }
    false
  }
}

pub fn Run.save_manifest(self, manifest: Manifest) {
  claim never uses files except [io.save]
  claim before io.save(path, file, durable) {
    path == @manifest_path()
      and durable
      and sealed.unseal(file) is some(contents)
      and json.spells(contents, manifest)
      and checksum(contents) == manifest.fingerprint()
  }

  claim if succeeds { io.save returned _ }

  io.save(@manifest_path(), sealed.seal(json.encode(manifest)))
}

pub fn Run.remove_manifest(self) {
  claim never uses files except [io.remove_tree]
  claim before io.remove_tree(path, durable) { path == @manifest_path() and durable }

  io.remove_tree(@manifest_path())
}
