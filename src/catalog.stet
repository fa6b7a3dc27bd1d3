// The list of published runs. A store keeps it twice, as its catalog and as its ledger.
import json { Json }
import ./grids { RunName }

// The fingerprint is the checksum of the run's manifest, which has those of its chunks. So an entry
// stands for exactly one set of values.
pub data Entry { run: RunName, issued: Moment, fingerprint: u64 }

// The entries are in the order that they were published.
pub data Catalog { entries: List<Entry> = [] }

pub Catalog is Json { is_saved = true }

pub fn Catalog.find(self, name: Str) -> Entry? {
  claim (result is none) == every entry in @entries { entry.run != name }
  claim if result is some(entry) { entry.run == name and @entries.has(entry) }

  @entries.first_where(entry => entry.run == name)
}

// Adds the entry, unless its run is already published.
pub fn Catalog.add(edit self, entry: Entry) {
  claim if (old @entries).any(other => other.run == entry.run) {
    @entries == old @entries
  } else {
    @entries == old @entries + [entry]
  }

  if @find(entry.run) is none { @entries.push(entry) }
}

// True if it has the ledger's entries in their order, and then only what the catalog adds to them.
pub spec fn Catalog.is_union_of(self, ledger: Catalog, catalog: Catalog) -> Bool {
  ledger.entries.size <= @entries.size
    and @entries[..ledger.entries.size] == ledger.entries
    and (every entry in catalog.entries { @entries.has(entry) })
    and every entry in @entries { ledger.entries.has(entry) or catalog.entries.has(entry) }
}

// Returns the ledger or the catalog, whichever has all the runs. Either may be an older copy. If
// neither is, one of them isn't this store's, and the result is none.
pub fn Catalog.reconciled_with(self, catalog: Catalog) -> Catalog? {
  claim if result is some(published) { published.is_union_of(self, catalog) }
  claim if @entries.starts_with(catalog.entries) { result == self }
  claim if catalog.entries.starts_with(@entries) { result == catalog }

  if catalog.entries.starts_with(@entries) { return catalog }
  if @entries.starts_with(catalog.entries) { return self }

  // Earlier versions had a lost catalog rebuilt by hand, so a backup may be in another order.
  if catalog.entries.all(entry => @entries.has(entry)) { self } else { none }
}

// Returns the run that was issued last. In a tie, it's the one that was published last.
pub fn Catalog.latest(self) -> Entry? {
  claim (result is none) == @entries.is_empty()
  claim if result is some(latest) {
    @entries.has(latest) and every entry in @entries { entry.issued <= latest.issued }
  }

  var latest: Entry? = none
  for entry in @entries {
    if latest is some(best) and best.issued > entry.issued { continue }
    latest = entry
  }

  latest
}

fn issued_at(run: RunName, seconds: Int) -> Entry {
  Entry { run, issued: Moment.from_seconds(seconds), fingerprint: 0 }
}

test "the latest run is the one issued last, and then the one published last" {
  var catalog = Catalog {}
  expect catalog.latest() is none
  for entry in [issued_at("b", 6), issued_at("old", 0)] { catalog.add(entry) }
  expect catalog.latest() == issued_at("b", 6)
  for entry in [issued_at("a", 6), issued_at("b", 12)] { catalog.add(entry) }
  expect catalog.latest() == issued_at("a", 6)
}

test "a catalog in another order gives way to the ledger, unless it has a run of its own" {
  (a, b, c) = (issued_at("a", 0), issued_at("b", 0), issued_at("c", 0))
  ledger = Catalog { entries: [a, b] }
  expect ledger.reconciled_with(Catalog { entries: [b, a] }) == ledger
  expect ledger.reconciled_with(Catalog { entries: [b] }) == ledger
  expect ledger.reconciled_with(Catalog { entries: [a, c] }) is none
  expect ledger.reconciled_with(Catalog { entries: [b, a, c] }) is none
}
