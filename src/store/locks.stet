// Has commands take turns. Each lock is on a folder, and a kill releases it.
//
//     runs/NAME/          taken by an ingest, a publish or a removal of the run
//     the store's folder  taken to change the catalog and the ledger
//     runs/NAME/chunks/   shared by the run's slices, and taken by a removal to wait for them
part of store

// Waits until no other command is working on the run.
pub fn Run.lock(self) -> io.Lock {
  claim never uses files except [files.read, io.lock]
  claim if succeeds { io.lock(@lock_path(), shared: false) returned _ }

  // A removal may delete the folder during the wait, and an ingest may make another.
  loop {
    lock = io.lock(@lock_path())
    locked = match FileInfo.stat_of(lock.file) {
      :ok(details) => (details.device, details.inode)
      :failed(reason) => fail io.error(@folder, reason)
    }

    if io.stat(@folder) is some(now) and (now.device, now.inode) == locked { return lock }
  }
}

pub fn Run.lock_if_there(self) -> io.Lock? {
  if not @can_be_locked() { return none }
  @lock() catch io.Error { reason: :missing, .. } { none }
}

// True if the run has a folder, or a link to one that has its manifest. No slice or publish can use
// any other link.
pub fn Run.can_be_locked(self) -> Bool {
  if @is_link() { @has_intact_manifest() } else { io.stat_no_follow(@folder)?.kind == :folder }
}

// Waits until no other command is changing the catalog or the ledger. A command takes this after
// its runs' locks, and never waits for another while it has it.
pub fn Store.lock_records(self) -> io.Lock { io.lock("{@folder}/") }

// Waits likewise, but keeps nobody out afterward.
pub fn Store.wait_for_records(self) {
  claim never uses files except [Store.lock_records]

  _lock = @lock_records()
}

// Keeps a removal from deleting the run's files. The lock is on the folder of chunks, since an
// ingest and a publish lock the one above. It needs no write access. Returns none if the folder is
// missing.
pub fn Run.hold(self) -> io.File? {
  claim never uses files except [files.read, io.File.lock]
  claim before io.File.lock(_, _, is_shared) { is_shared }

  folder = io.open(@hold_path()) catch io.Error { reason: :missing, .. } { return none }
  folder.lock(shared: true)
  folder
}

fn Run.wait_for_slices(self) -> io.Lock? {
  claim never uses files except [files.read, io.lock]
  claim before io.lock(path, _, is_shared) { path == @hold_path() and not is_shared }

  unless_dead_end<io.Lock>(() => {
    // Such a link would have this wait for its own lock.
    if io.is_same_file(@hold_path(), @folder) { none } else { io.lock(@hold_path()) }
  })
}
