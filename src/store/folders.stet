// Makes the folders in runs/, and tells which of them count as runs.
part of store

// Locks the run, and makes its folder if need be. Nothing goes in that until it's locked, since a
// removal may be emptying it.
pub fn Store.make_and_lock(self, run: Run) -> io.Lock {
  claim never uses files except [io.make_folders, Run.lock]
  claim if succeeds { Run.lock(run) returned _ }

  io.make_folders(@folder)
  loop {
    // The lock needs a folder, but a removal may delete this one during the wait. So it's only made
    // durable once it's locked.
    io.make_folders(run.folder, durable: false)
    lock = run.lock() catch io.Error { reason: :missing, .. } { continue }
    @make_folders_durable(run)
    return lock
  }
}

// Each level has a call of its own, which makes its name durable even if a killed ingest made it.
// That also syncs a ledger that a killed publish left, so an ingest is never refused by one that a
// power loss could take back.
fn Store.make_folders_durable(self, run: Run) {
  claim never uses files except [io.make_folders]
  claim if succeeds {
    is_made(@folder) and is_made(@runs_folder()) and is_made(run.folder)
  }

  io.make_folders(@folder)
  io.make_folders(@runs_folder())
  io.make_folders(run.folder)
}

spec fn is_made(folder: Path) -> Bool { io.make_folders(folder, durable: true) returned _ }

// A link that led nowhere may lead to the folder that an ingest has just made. That mustn't stop
// the ingest, even if it's killed and run again, so it marks the folder as its own until it's done.
pub fn Run.mark_new_folder(self) {
  claim never uses files except [io.open_to_write]
  claim before io.open_to_write(path, _, _) { path == @new_folder_mark_path() }

  _ = io.open_to_write(@new_folder_mark_path())
}

pub fn Run.is_new_folder(self) -> Bool {
  claim never uses files except [files.read, io.sync]

  // A killed ingest may have cleared a mark that a power loss would bring back.
  io.sync(@folder)
  io.exists(@new_folder_mark_path()) or io.list_names(@folder).is_empty()
}

pub fn Run.unmark_new_folder(self) {
  claim never uses files except [files.read, io.remove]
  claim before io.remove(path, _) { path == @new_folder_mark_path() }

  if io.exists(@new_folder_mark_path()) { io.remove(@new_folder_mark_path()) }
}

// Returns the runs that have files in the store but aren't in this catalog, in byte order.
pub fn Store.unlisted_runs(self, catalog: Catalog) -> List<RunName> {
  listed = Set.of(catalog.entries.map(entry => entry.run))
  run_names_in(@runs_folder()).filter(name => {
    not listed.has(name) and @run(name).has_anything_to_list() and not @may_be_foreign(@run(name))
  })
}

// True if the run's folder is a link, or has a file or a link somewhere in it.
fn Run.has_anything_to_list(self) -> Bool {
  kind = io.stat_no_follow(@folder)?.kind
  if kind != :folder { return kind == :link }
  if io.exists(@manifest_path()) { return true }

  found = io.walk(@folder, _ => true) catch io.Error { reason: :missing, .. } { return false }
  found.any(entry => entry.stat.kind != :folder)
}

// True if the run's folder is a link, or is locked and has anything in it. An ingest makes it
// before it has its turn, so an empty one doesn't count.
pub fn Run.has_anything_to_remove(self, is_locked: Bool) -> Bool {
  @is_link() or (is_locked and not io.list_names(@folder).is_empty())
}

// True if the run's folder may hold someone's own files, and no run. A folder with no catalog or
// ledger may never have been a store, so a folder in its runs/ counts only if it looks like a
// run's.
pub fn Store.may_be_foreign(self, run: Run) -> Bool {
  not @has_records()
    and not run.is_link()
    and not io.exists(run.manifest_path())
    and not io.exists(run.chunks_folder())
}
