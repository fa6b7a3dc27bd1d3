// Takes runs out of a store. A run leaves the catalog and the ledger first, so that no new slice
// begins. Its files go when the slices that had begun are over.
import io
import ./grids { RunName }
import ./store { Problem, Run, Store }

// The lock of each run that has a folder to lock.
type Turns = Map<RunName, io.Lock>

pub fn remove(store: Store, name: RunName) {
  run = store.run(name)
  (turns, records) = take_turn(store, [name])
  if store.read_published().reservation(name) is none and not run.is_begun(turns.has(name)) {
    if turns.has(name) { run.remove_empty_folders() }
    fail Problem.unknown(name)
  }

  store.remove_from_catalog([name], records)
  run.delete(turns.has(name))
}

// Locks the runs, and then the catalog and the ledger.
fn take_turn(store: Store, names: [RunName]) -> (Turns, io.Lock) {
  store.check_not_shared(names)
  loop {
    // Every removal locks in the same order, so no two wait for each other.
    var turns: Turns = Map()
    for name in names.sorted() {
      if store.run(name).lock_if_there() is some(lock) { turns[name] = lock }
    }

    // An ingest may have made a missing folder while this waited.
    records = store.lock_records()
    if names.all(name => turns.has(name) or not store.run(name).has_folder()) {
      return (turns, records)
    }
  }
}
