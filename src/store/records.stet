// Reads and saves the *records*, which are the catalog and the ledger.
part of store

// What the catalog's file or the ledger's turned out to hold.
type Record = missing | damaged | intact(Catalog)

// True if the file was read, and held this list of runs.
spec fn was_read(file_path: Path, catalog: Catalog) -> Bool {
  any io.read(path, _) returned file {
    path == file_path
      and sealed.unseal(file) is some(contents)
      and json.means_as_saved(json.unmarked(contents), catalog)
  }
}

spec fn was_missing(file_path: Path) -> Bool {
  any io.read(path, _) failed problem { path == file_path and problem.reason is :missing }
}

fn read_record(path: Path) -> Record {
  claim if succeeds and result is :intact(catalog) { was_read(path, catalog) }
  claim if succeeds and result is :missing { was_missing(path) }
  claim if succeeds and result is :damaged {
    any io.read(read, _) returned file { read == path and sealed.unseal(file) is none }
  }

  file = read_if_there(path) else return :missing
  contents = sealed.unseal(file) else return :damaged
  :intact(json.decode_saved<Catalog>(contents))
}

pub fn Store.has_records(self) -> Bool { io.exists(@catalog_path()) or io.exists(@ledger_path()) }

// Returns the runs that readers see.
pub fn Store.read_catalog(self) -> Catalog {
  // A catalog that's damaged or can't be read never passes for an empty one. Nor does one that's
  // missing from a store with a ledger.
  claim if succeeds {
    was_read(@catalog_path(), result)
      or (result.is_blank()
        and was_missing(@catalog_path())
        and io.exists(@ledger_path()) returned false)
  }

  // This comes first, or a store's first publish could make both files between the two looks.
  has_ledger = io.exists(@ledger_path())
  match read_record(@catalog_path()) {
    :intact(catalog) => catalog
    :damaged => fail Problem.damaged_catalog
    :missing => {
      if has_ledger { fail Problem.missing_catalog }

      // A mistyped folder shouldn't pass for a store with no runs.
      if not io.exists(@folder) { fail io.error(@folder, :missing) }
      Catalog {}
    }
  }
}

// Fails if the catalog is lost. The store needn't exist yet.
pub fn Store.check_catalog(self) {
  if io.exists(@folder) { _ = @read_catalog() }
}

// Gives a ledger to a store that has only a catalog, as earlier versions left theirs.
pub fn Store.ensure_ledger(self) {
  claim never uses files except [files.read, Store.recover]

  if io.exists(@catalog_path()) and not io.exists(@ledger_path()) { _ = @recover() }
}

// Returns what has been published and removed. Readers don't see it all if the catalog is an older
// copy, or a command was killed.
pub fn Store.read_published(self) -> Catalog {
  // It has all the publishes and removals of both files, and no others.
  claim if succeeds {
    any Store.read_catalog(from) returned listed {
      from == self
        and ((was_missing(@ledger_path()) and result == listed)
          or any read_record(path) returned :intact(ledger) {
            path == @ledger_path() and result.reconciles(ledger, listed)
          })
    }
  }

  record = read_record(@ledger_path())
  catalog = @read_catalog()
  match record {
    :intact(ledger) => ledger.reconciled_with(catalog) else fail Problem.records_disagree
    :damaged => fail Problem.damaged_ledger
    :missing => catalog
  }
}

// This saves both files even if they already had the run, since the publish that added it may have
// been killed before they were durable.
pub fn Store.add_to_catalog(self, entry: Entry) {
  // No published run is dropped from either file or replaced in it.
  claim before save_record(path, now) {
    (path == @catalog_path() or path == @ledger_path())
      and last Store.read_published(_) returned was
      and now.removals == was.removals
      and (now.entries == was.entries or now.entries == was.entries + [entry])
  }

  // A name comes back only with the values that it had.
  claim before Store.save_records(_, _) {
    last Store.read_published(_) returned was
      and if was.reservation(entry.run) is some(reserved) { reserved == entry }
  }

  // If it succeeds, the run is in both files, and that's durable.
  claim if succeeds {
    any Store.save_records(target, now) returned _ { target == self and now.entries.has(entry) }
  }

  claim never uses files except [files.read, io.lock, save_record]

  _lock = @lock_records()
  var catalog = @read_published()

  // A ledger with no catalog means that one was lost, so a kill mustn't leave that.
  if catalog.is_blank() { save_record(@catalog_path(), catalog) }

  if catalog.reservation(entry.run) is some(reserved) and reserved != entry {
    fail Problem.damaged_manifest(entry.run)
  }

  catalog.add(entry)
  @save_records(catalog)
}

// Takes these runs off the list for good, and then releases the lock. As with a publish, both files
// are saved even if that has been done before.
pub fn Store.remove_from_catalog(self, names: [RunName], take _records: io.Lock) {
  // No other run is dropped or changed.
  claim before Store.save_records(target, now) {
    target == self and last Store.read_published(_) returned was and now.is_without(names, was)
  }

  // If it succeeds, the runs were never published, or else are durably out of both files.
  claim if succeeds {
    Store.save_records returned _
      or (last Store.read_published(_) returned was
        and every name in names { was.reservation(name) is none })
  }

  claim never uses files except [files.read, Store.mark_removing, Store.save_records]

  var catalog = @read_published()
  once_published = names.filter(name => catalog.reservation(name) is not none)

  // A run that was never published goes without a write, so that works on a full disk.
  is_up_to_date = @read_catalog().removals == catalog.removals
  if is_up_to_date and once_published.is_empty() { return }

  @mark_removing(once_published)
  catalog.remove(names)
  @save_records(catalog)
}

// Puts the catalog and the ledger right, each from the other, and returns what they then hold.
pub fn Store.recover(self) -> Catalog {
  // It takes its runs from those two files alone, and drops none that wasn't removed.
  claim before Store.save_records(target, now) { target == self and @has_recovered(now) }
  claim if succeeds {
    @has_recovered(result)
      and (Store.save_records(self, result) returned _
        or (result.is_blank() and was_missing(@ledger_path())))
  }

  claim never uses files except [files.read, io.lock, Store.save_records]

  _lock = @lock_records()
  in_ledger = read_record(@ledger_path())
  in_catalog = read_record(@catalog_path())
  published = match (in_ledger, in_catalog) {
    (:intact(ledger), :intact(catalog)) =>
      ledger.reconciled_with(catalog) else fail Problem.records_disagree
    (:intact(survivor), _) | (_, :intact(survivor)) => survivor
    (:missing, :missing) => Catalog {}
    else => fail Problem.records_lost
  }

  // A store gets no ledger until something is published.
  if in_ledger is :missing and published.is_blank() { return published }

  @save_records(published)
  published
}

// True if both files were read, and these are the runs of those that were intact. If neither was,
// there are no runs, and both have to be missing.
spec fn Store.has_recovered(self, runs: Catalog) -> Bool {
  any read_record(ledger_path) returned in_ledger {
    ledger_path == @ledger_path() and any read_record(catalog_path) returned in_catalog {
      catalog_path == @catalog_path()
        and if in_ledger is :intact(ledger) {
          if in_catalog is :intact(catalog) {
            runs.reconciles(ledger, catalog)
          } else {
            runs == ledger
          }
        } else if in_catalog is :intact(catalog) {
          runs == catalog
        } else {
          in_ledger is :missing and in_catalog is :missing and runs.is_blank()
        }
    }
  }
}

fn Store.save_records(self, catalog: Catalog) {
  // A run is never listed before it's safely in the ledger.
  claim never uses files except [save_record]
  claim before save_record(path, saved) {
    saved == catalog
      and (path == @ledger_path()
        or (path == @catalog_path() and save_record(@ledger_path(), catalog) returned _))
  }

  claim if succeeds {
    save_record(@ledger_path(), catalog) returned _
      and save_record(@catalog_path(), catalog) returned _
  }

  save_record(@ledger_path(), catalog)
  save_record(@catalog_path(), catalog)
}

fn save_record(path: Path, catalog: Catalog) {
  claim never uses files except [io.save]
  claim before io.save(target, file, durable) {
    target == path and file == sealed.seal(json.encode(catalog)) and durable
  }

  claim if succeeds { io.save returned _ }

  io.save(path, sealed.seal(json.encode(catalog)))
}
