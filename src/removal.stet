// Takes runs out of a store. A run leaves the catalog and the ledger first, so that no new slice
// begins. Its files go when the slices that had begun are over.
import io
import ./catalog { Catalog, Entry, Keep }
import ./grids { RunName }
import ./problems { Problem }
import ./store { Run, Store }

// Each run's lock is an open file, and many systems allow only 1,024 of those.
const runs_at_once = 500

// The lock of each run that has a folder to lock.
type Turns = Map<RunName, io.Lock>

// The runs that a prune has to remove or finish removing, in the order of `list`, and the records
// and marks that they were picked from.
data Plan { doomed: List<RunName>, published: Catalog, marked: List<RunName> }

pub fn remove(store: Store, name: RunName) {
  // It removes just this run, and deletes no file of it until it's off the list.
  claim before Store.remove_from_catalog(target, names, _) { target == store and names == [name] }
  claim before Run.delete(target, _) { target == store.run(name) and is_unlisted(store, target) }
  claim before Run.delete_all_but_manifest_and_chunks(target) {
    target == store.run(name) and is_unlisted(store, target)
  }

  claim if succeeds { Run.delete returned _ }
  claim never uses files except [
    files.read,
    take_turn,
    Store.remove_from_catalog,
    Run.delete_all_but_manifest_and_chunks,
    Run.delete,
    Run.remove_empty_folders,
    Store.unmark_removing,
  ]

  run = store.run(name)
  (turn, records) = take_turn(store, name)
  is_locked = turn is not none

  // A run that needs this name may have been published during the wait. No other can be now, since
  // the records are locked.
  store.check_not_shared([name])
  if not is_known(store, run, is_locked) {
    if is_locked { run.remove_empty_folders() }
    fail Problem.unknown(name)
  }

  store.remove_from_catalog([name], records)

  // With no records, only the manifest and chunks show that this is a run. So they have to go last.
  if is_locked and not store.has_records() { run.delete_all_but_manifest_and_chunks() }
  run.delete(is_locked)
  store.unmark_removing(name)
}

// Locks the run if it has a folder, and then the catalog and the ledger.
fn take_turn(store: Store, name: RunName) -> (io.Lock?, io.Lock) {
  claim never uses files except [files.read, Run.lock, Store.lock_records]

  loop {
    var turns = lock_runs(store, [name])
    records = store.lock_records()
    if has_every_turn(store, [name], turns) { return (turns.swap_remove(name), records) }
  }
}

// True if the name was once published, or runs/ has something of that name that counts as a run.
fn is_known(store: Store, run: Run, is_locked: Bool) -> Bool {
  store.read_published().reservation(run.name) is not none
    or (run.has_anything_to_remove(is_locked) and not store.may_be_foreign(run))
}

// Calls `report` for each run once it's gone.
pub fn prune<E>(
  store: Store,
  keep: Keep,
  batch_size: Size = runs_at_once,
  report: fn(RunName) fails E,
) {
  // It removes only what it has just planned to, and deletes no run that's still on the list.
  claim before Store.remove_from_catalog(target, names, _) {
    target == store
      and last plan(store, keep) returned latest
      and latest.doomed.starts_with(names)
      and last Store.read_published(store) returned was
      and was == latest.published
  }

  // It never takes away the last whole run.
  claim before Store.remove_from_catalog(_, names, _) {
    last Store.read_published(store) returned was
      and ((every name in names { was.find(name) is none }) or any kept in was.entries {
        not names.has(kept.run) and store.run(kept.run).found_whole(kept)
      })
  }

  claim before Run.delete(target, _) { is_unlisted(store, target) }
  claim never uses files except [
    files.read,
    lock_runs,
    Store.wait_for_records,
    Store.lock_records,
    Store.remove_from_catalog,
    Run.delete,
    Store.unmark_removing,
    Store.sync_removing_marks,
  ]

  loop {
    planned = plan(store, keep)
    batch = copy planned.doomed.first_items(batch_size)
    var turns = lock_runs(store, batch)

    // The check has to come after the waits, which may be long, or it would miss damage that came
    // meanwhile. But it's slow, so it only waits for the records, and doesn't keep them locked.
    store.wait_for_records()
    if not has_every_turn(store, batch, turns) or not planned.is_current(store) { continue }
    if planned.check(store) is :outdated { continue }

    // Another command may have ingested, published or removed a run during the check.
    records = store.lock_records()
    if not has_every_turn(store, batch, turns) or not planned.is_current(store) { continue }

    prove planned.is_safe(store)
    prove last Store.read_published(store) returned was and was == planned.published
    store.remove_from_catalog(batch, records)
    for name in batch {
      turn = turns.swap_remove(name)
      store.run(name).delete(turn is not none)
      store.unmark_removing(name)
      report(name)
    }

    if planned.doomed.size <= batch_size { return store.sync_removing_marks() }
  }
}

// Returns the runs that a prune would remove, or fails as it would.
pub fn dry_run(store: Store, keep: Keep) -> List<RunName> {
  loop {
    planned = plan(store, keep)
    if planned.check(store) is :safe { return planned.doomed }
  }
}

// False if the records or the marks have changed since it was made.
fn Plan.is_current(self, store: Store) -> Bool {
  claim if succeeds and result {
    last Store.read_published(store) returned now and now == @published
  }

  store.read_published() == @published and store.runs_marked_removing() == @marked
}

type Verdict = safe | outdated

// Fails if the plan would harm another run, or take runs off the list and keep none that's whole.
fn Plan.check(self, store: Store) -> Verdict {
  claim if succeeds and result is :safe { @is_safe(store) }

  store.check_not_shared(@doomed)
  doomed = Set.of(@doomed)

  // A killed removal may have left a run in the catalog that's out of the ledger.
  listed = @published.entries + store.read_catalog().entries
  leaving = listed.last_where(entry => doomed.has(entry.run)) else return :safe

  for entry in reverse @published.entries {
    if not doomed.has(entry.run) and store.run(entry.run).is_whole(entry) { return :safe }
  }

  // What looked like damage may have been another removal at work.
  if store.read_published() != @published { return :outdated }
  fail Problem.no_whole_run((@published.latest() else leaving).run)
}

// True if it takes no published run, or keeps one that was found whole.
spec fn Plan.is_safe(self, store: Store) -> Bool {
  (every entry in @published.entries { not @doomed.has(entry.run) })
    or any kept in @published.entries {
      not @doomed.has(kept.run) and store.run(kept.run).found_whole(kept)
    }
}

fn plan(store: Store, keep: Keep) -> Plan {
  // It has every surplus run, and no other that's published.
  claim if succeeds {
    last Store.read_published(store) returned was
      and result.published == was
      and (every entry in was.surplus(keep) { result.doomed.has(entry.run) })
      and every name in result.doomed {
        was.find(name) is none or was.surplus(keep).any(entry => entry.run == name)
      }
  }

  published = store.read_published()
  marked = store.runs_marked_removing()
  picked = unfinished(published, marked) + published.surplus(keep)
  doomed = picked.sorted_by(entry => entry.issued).map(entry => entry.run)
  Plan { doomed, published, marked }
}

// Returns the marked runs that are removed, in the order of their last removals.
fn unfinished(published: Catalog, marked: [RunName]) -> List<Entry> {
  claim every entry in result {
    published.removals.has(entry) and published.find(entry.run) is none
  }

  var left = Set.of(marked), found = List<Entry>()
  for entry in reverse published.removals {
    if left.swap_remove(entry.run) and published.find(entry.run) is none { found.push(entry) }
  }

  found.reversed()
}

// Waits for each run's lock. It refuses a name that another run needs before it waits, since if two
// of the names had one folder, it would wait for its own lock.
fn lock_runs(store: Store, names: [RunName]) -> Turns {
  claim never uses files except [files.read, Run.lock]

  store.check_not_shared(names)

  // Every removal locks in the same order, so no two wait for each other.
  var turns: Turns = Map()
  for name in names.sorted() {
    if store.run(name).lock_if_there() is some(lock) { turns[name] = lock }
  }

  turns
}

// False if an ingest has made a folder that was missing when the runs were locked.
fn has_every_turn(store: Store, names: [RunName], turns: Turns) -> Bool {
  names.all(name => turns.has(name) or not store.run(name).can_be_locked())
}

spec fn is_unlisted(store: Store, run: Run) -> Bool {
  run == store.run(run.name)
    and any Store.remove_from_catalog(from, names, _) returned _ {
      from == store and names.has(run.name)
    }
}
