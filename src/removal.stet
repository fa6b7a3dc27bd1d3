// Takes runs out of a store. A run leaves the catalog and the ledger first, and its files go last.
import ./grids { RunName }
import ./store { Problem, Run, Store }

pub fn remove(store: Store, name: RunName) {
  run = store.run(name)
  records = store.lock_records()
  if store.read_published().reservation(name) is none and not run.is_begun() {
    fail Problem.unknown(name)
  }

  store.remove_from_catalog([name], records)
  run.delete()
}
