// Takes runs out of a store. A run leaves the catalog and the ledger first, so that no new slice
// begins. Its files go when the slices that had begun are over.
import io
import ./catalog { Catalog, Entry }
import ./grids { RunName }
import ./store { Problem, Run, Store }

// Each run's lock is an open file, and many systems allow only 1,024 of those.
const runs_at_once = 500

pub type Keep = Int where it >= 1

// The lock of each run that has a folder to lock.
type Turns = Map<RunName, io.Lock>

pub fn remove(store: Store, name: RunName) {
  run = store.run(name)
  (turns, records) = take_turn(store, [name])
  if store.read_published().reservation(name) is none and not run.is_begun(turns.has(name)) {
    if turns.has(name) { run.remove_empty_folders() }
    fail Problem.unknown(name)
  }

  store.remove_from_catalog([name], records)
  run.delete(turns.has(name))
  store.unmark(name)
}

// Calls `report` for each run once it's gone.
pub fn prune<E>(
  store: Store,
  keep: Keep,
  batch_size: Size = runs_at_once,
  report: fn(RunName) fails E,
) {
  loop {
    batch = copy plan(store, keep).first_items(batch_size)
    var (turns, records) = take_turn(store, batch)

    // Another command may have published or removed a run while this waited.
    planned = plan(store, keep)
    if planned.first_items(batch_size) != batch { continue }

    store.remove_from_catalog(batch, records)
    for name in batch {
      turn = turns.swap_remove(name)
      store.run(name).delete(turn is not none)
      store.unmark(name)
      report(name)
    }

    if planned.size <= batch_size { return store.sync_marks() }
  }
}

// Returns the runs that a prune has to remove or finish removing, in the order of `list`.
pub fn plan(store: Store, keep: Keep) -> List<RunName> {
  published = store.read_published()
  surplus = copy published.in_order().first_items(max(published.entries.size - keep, 0))
  doomed = unfinished(published, store.marked_runs()) + surplus
  doomed.sorted_by(entry => entry.issued).map(entry => entry.run)
}

// Returns the marked runs that are removed, in the order of their last removals.
fn unfinished(published: Catalog, marked: [RunName]) -> List<Entry> {
  var left = Set.of(marked), found = List<Entry>()
  for entry in reverse published.removals {
    if left.swap_remove(entry.run) and published.find(entry.run) is none { found.push(entry) }
  }

  found.reversed()
}

// Locks the runs, and then the catalog and the ledger.
fn take_turn(store: Store, names: [RunName]) -> (Turns, io.Lock) {
  store.check_not_shared(names)
  loop {
    // Every removal locks in the same order, so no two wait for each other.
    var turns: Turns = Map()
    for name in names.sorted() {
      if store.run(name).lock_if_there() is some(lock) { turns[name] = lock }
    }

    // An ingest may have made a missing folder while this waited.
    records = store.lock_records()
    if names.all(name => turns.has(name) or not store.run(name).has_folder()) {
      return (turns, records)
    }
  }
}
