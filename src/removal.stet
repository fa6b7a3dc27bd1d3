// Takes runs out of a store. A run leaves the catalog and the ledger first, so that no new slice
// begins. Its files go when the slices that had begun are over.
import io
import ./catalog { Catalog, Entry, Keep }
import ./grids { RunName }
import ./store { Problem, Run, Store }

// Each run's lock is an open file, and many systems allow only 1,024 of those.
const runs_at_once = 500

// The lock of each run that has a folder to lock.
type Turns = Map<RunName, io.Lock>

pub fn remove(store: Store, name: RunName) {
  // It removes just this run, and deletes no file of it until it's off the list.
  claim before Store.remove_from_catalog(target, names, _) { target == store and names == [name] }
  claim before Run.delete(target, _) { target == store.run(name) and is_unlisted(store, target) }
  claim if succeeds { Run.delete returned _ }
  claim never uses files except [
    files.read,
    take_turn,
    Store.remove_from_catalog,
    Run.delete,
    Run.remove_empty_folders,
    Store.unmark,
  ]

  run = store.run(name)
  (turns, records) = take_turn(store, [name])
  if store.read_published().reservation(name) is none and not run.is_begun(turns.has(name)) {
    if turns.has(name) { run.remove_empty_folders() }
    fail Problem.unknown(name)
  }

  store.remove_from_catalog([name], records)
  run.delete(turns.has(name))
  store.unmark(name)
}

// Calls `report` for each run once it's gone.
pub fn prune<E>(
  store: Store,
  keep: Keep,
  batch_size: Size = runs_at_once,
  report: fn(RunName) fails E,
) {
  // It removes only what it has just planned to, and deletes no run that's still on the list.
  claim before Store.remove_from_catalog(target, names, _) {
    target == store and last plan(store, keep) returned doomed and doomed.starts_with(names)
  }

  // It never takes away the last whole run.
  claim before Store.remove_from_catalog(_, names, _) {
    last Store.read_published(store) returned was
      and ((every name in names { was.find(name) is none }) or any kept in was.entries {
        not names.has(kept.run) and store.run(kept.run).found_whole(kept)
      })
  }

  claim before Run.delete(target, _) { is_unlisted(store, target) }
  claim never uses files except [
    files.read,
    take_turn,
    Store.remove_from_catalog,
    Run.delete,
    Store.unmark,
    Store.sync_marks,
  ]

  loop {
    batch = copy plan(store, keep).first_items(batch_size)
    var (turns, records) = take_turn(store, batch)

    // Another command may have published or removed a run while this waited.
    planned = plan(store, keep)
    if planned.first_items(batch_size) != batch { continue }

    store.remove_from_catalog(batch, records)
    for name in batch {
      turn = turns.swap_remove(name)
      store.run(name).delete(turn is not none)
      store.unmark(name)
      report(name)
    }

    if planned.size <= batch_size { return store.sync_marks() }
  }
}

// Returns the runs that a prune has to remove or finish removing, in the order of `list`.
pub fn plan(store: Store, keep: Keep) -> List<RunName> {
  // It has every surplus run, and no other that's published.
  claim if succeeds {
    last Store.read_published(store) returned was
      and (every entry in was.surplus(keep) { result.has(entry.run) })
      and every name in result {
        was.find(name) is none or was.surplus(keep).any(entry => entry.run == name)
      }
  }

  published = store.read_published()
  doomed = unfinished(published, store.marked_runs()) + published.surplus(keep)
  doomed.sorted_by(entry => entry.issued).map(entry => entry.run)
}

// Returns the marked runs that are removed, in the order of their last removals.
fn unfinished(published: Catalog, marked: [RunName]) -> List<Entry> {
  claim every entry in result {
    published.removals.has(entry) and published.find(entry.run) is none
  }

  var left = Set.of(marked), found = List<Entry>()
  for entry in reverse published.removals {
    if left.swap_remove(entry.run) and published.find(entry.run) is none { found.push(entry) }
  }

  found.reversed()
}

// Locks the runs, and then the catalog and the ledger.
fn take_turn(store: Store, names: [RunName]) -> (Turns, io.Lock) {
  claim never uses files except [files.read, Run.lock, Store.lock_records]

  store.check_not_shared(names)
  loop {
    // Every removal locks in the same order, so no two wait for each other.
    var turns: Turns = Map()
    for name in names.sorted() {
      if store.run(name).lock_if_there() is some(lock) { turns[name] = lock }
    }

    // An ingest may have made a missing folder while this waited.
    records = store.lock_records()
    if names.all(name => turns.has(name) or not store.run(name).has_folder()) {
      return (turns, records)
    }
  }
}

spec fn is_unlisted(store: Store, run: Run) -> Bool {
  run == store.run(run.name)
    and any Store.remove_from_catalog(from, names, _) returned _ {
      from == store and names.has(run.name)
    }
}
