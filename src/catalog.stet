// The list of published runs. A store keeps it twice, as its catalog and as its ledger.
import json { Json }
import ./grids { RunName }

// The fingerprint is the checksum of the run's manifest, which has those of its chunks. So an entry
// stands for exactly one set of values.
pub data Entry { run: RunName, issued: Moment, fingerprint: u64 }

// The entries are in the order that they were published, and the removals in the order that they
// were made. A removal stays even if its run is brought back, so of two copies, the one with more
// removals is the newer.
pub data Catalog { entries: List<Entry> = [], removals: List<Entry> = [] }

// Earlier versions can read a catalog until it has a removal.
pub Catalog is Json {
  is_saved = true
  omits_defaults = true
}

// True if no run was ever published.
pub fn Catalog.is_blank(self) -> Bool { @entries.is_empty() and @removals.is_empty() }

pub fn Catalog.find(self, name: Str) -> Entry? {
  claim (result is none) == every entry in @entries { entry.run != name }
  claim if result is some(entry) { entry.run == name and @entries.has(entry) }

  @entries.first_where(entry => entry.run == name)
}

// Returns what the name was published as, even if the run has been removed since.
pub fn Catalog.reservation(self, name: Str) -> Entry? {
  claim (result is none) == every entry in @entries + @removals { entry.run != name }
  claim if result is some(entry) {
    entry.run == name and (@entries.has(entry) or @removals.has(entry))
  }

  claim if @find(name) is some(entry) { result == entry }

  if @find(name) is some(entry) { return entry }
  @removals.first_where(entry => entry.run == name)
}

pub fn Catalog.is_removed(self, name: Str) -> Bool {
  @find(name) is none and @reservation(name) is not none
}

// Adds the entry, unless its run is already published.
pub fn Catalog.add(edit self, entry: Entry) {
  claim @removals == old @removals
  claim if (old @entries).any(other => other.run == entry.run) {
    @entries == old @entries
  } else {
    @entries == old @entries + [entry]
  }

  if @find(entry.run) is none { @entries.push(entry) }
}

// Takes these runs off the list, if they're on it.
pub fn Catalog.remove(edit self, names: [RunName]) {
  claim @is_without(names, old self)

  // No name is freed for other values.
  claim every entry in old @entries + old @removals { @entries.has(entry) or @removals.has(entry) }

  @removals.append(@entries.filter(entry => names.has(entry.run)))
  @entries.retain(entry => not names.has(entry.run))
}

// True if it's `was`, but for the removal of just these runs.
pub spec fn Catalog.is_without(self, names: [RunName], was: Catalog) -> Bool {
  @entries == was.entries.filter(entry => not names.has(entry.run))
    and @removals == was.removals + was.entries.filter(entry => names.has(entry.run))
}

// True if it has the ledger's entries in their order, and then only what the catalog adds to them.
pub spec fn Catalog.is_union_of(self, ledger: Catalog, catalog: Catalog) -> Bool {
  ledger.entries.size <= @entries.size
    and @entries[..ledger.entries.size] == ledger.entries
    and (every entry in catalog.entries { @entries.has(entry) })
    and every entry in @entries { ledger.entries.has(entry) or catalog.entries.has(entry) }
}

// True if it has the older copy's removals and then others, and has lost no run except by those.
pub spec fn Catalog.is_after_removals_from(self, older: Catalog) -> Bool {
  older.removals.size < @removals.size
    and @removals[..older.removals.size] == older.removals
    and every entry in older.entries {
      @entries.has(entry) or @removals[older.removals.size..].has(entry)
    }
}

// True if it has every publish and every removal that either file knows of, and no others.
pub spec fn Catalog.reconciles(self, ledger: Catalog, catalog: Catalog) -> Bool {
  if ledger.removals == catalog.removals {
    @removals == ledger.removals and @is_union_of(ledger, catalog)
  } else {
    (self == ledger and ledger.is_after_removals_from(catalog))
      or (self == catalog and catalog.is_after_removals_from(ledger))
  }
}

fn Catalog.supersedes(self, older: Catalog) -> Bool {
  claim result == @is_after_removals_from(older)

  shared = older.removals.size
  if shared >= @removals.size or @removals[..shared] != older.removals { return false }

  (kept, removed) = (Set.of(@entries), Set.of(@removals[shared..]))
  older.entries.all(entry => kept.has(entry) or removed.has(entry))
}

// Returns the ledger or the catalog, whichever is up to date. Either may be an older copy. If
// neither is, one of them isn't this store's, and the result is none.
pub fn Catalog.reconciled_with(self, catalog: Catalog) -> Catalog? {
  claim if result is some(published) { published.reconciles(self, catalog) }
  claim if @removals == catalog.removals and @entries.starts_with(catalog.entries) {
    result == self
  }

  claim if @removals == catalog.removals and catalog.entries.starts_with(@entries) {
    result == catalog
  }

  claim if @is_after_removals_from(catalog) { result == self }
  claim if catalog.is_after_removals_from(self) { result == catalog }

  if @supersedes(catalog) { return self }
  if catalog.supersedes(self) { return catalog }
  if @removals != catalog.removals { return none }

  if catalog.entries.starts_with(@entries) { return catalog }
  if @entries.starts_with(catalog.entries) { return self }

  // Earlier versions had a lost catalog rebuilt by hand, so a backup may be in another order.
  if catalog.entries.all(entry => @entries.has(entry)) { self } else { none }
}

// Returns the runs as `list` shows them: by when they were issued, and then published.
pub fn Catalog.in_order(self) -> List<Entry> {
  claim is_permutation(result, @entries)
  claim every j in 0..result.size {
    every i in 0..j { result[i].issued <= result[j].issued }
  }

  @entries.sorted_by(entry => entry.issued)
}

pub type Keep = Int where it >= 1

// Returns all the runs but the last few, in order.
pub fn Catalog.surplus(self, keep: Keep) -> List<Entry> {
  claim @in_order().starts_with(result)

  // Enough runs stay, and none of them was issued before one that goes.
  claim @entries.size - result.size == min(keep, @entries.size)
  claim every gone in result {
    every other in @entries { result.has(other) or gone.issued <= other.issued }
  }

  copy @in_order().first_items(max(@entries.size - keep, 0))
}

// Returns the run that was issued last. In a tie, it's the one that was published last.
pub fn Catalog.latest(self) -> Entry? {
  claim (result is none) == @entries.is_empty()
  claim if result is some(latest) {
    @entries.has(latest) and every entry in @entries { entry.issued <= latest.issued }
  }

  var latest: Entry? = none
  for entry in @entries {
    if latest is some(best) and best.issued > entry.issued { continue }
    latest = entry
  }

  latest
}

fn issued_at(run: RunName, seconds: Int) -> Entry {
  Entry { run, issued: Moment.from_seconds(seconds), fingerprint: 0 }
}

test "the latest run is the one issued last, and then the one published last" {
  var catalog = Catalog {}
  expect catalog.latest() is none
  for entry in [issued_at("b", 6), issued_at("old", 0)] { catalog.add(entry) }
  expect catalog.latest() == issued_at("b", 6)
  for entry in [issued_at("a", 6), issued_at("b", 12)] { catalog.add(entry) }
  expect catalog.latest() == issued_at("a", 6)
}

test "a catalog in another order gives way to the ledger, unless it has a run of its own" {
  (a, b, c) = (issued_at("a", 0), issued_at("b", 0), issued_at("c", 0))
  ledger = Catalog { entries: [a, b] }
  expect ledger.reconciled_with(Catalog { entries: [b, a] }) == ledger
  expect ledger.reconciled_with(Catalog { entries: [b] }) == ledger
  expect ledger.reconciled_with(Catalog { entries: [a, c] }) is none
  expect ledger.reconciled_with(Catalog { entries: [b, a, c] }) is none
}

test "of any two copies from one history, the newer is chosen" {
  (a, b) = (issued_at("a", 0), issued_at("b", 0))
  history = [
    Catalog {},
    Catalog { entries: [a] },
    Catalog { entries: [a, b] },
    Catalog { entries: [b], removals: [a] },
    Catalog { entries: [b, a], removals: [a] },
    Catalog { entries: [b], removals: [a, a] },
    Catalog { removals: [a, a, b] },
  ]

  (i, j) = (each(0..7), each(0..7))
  expect history[i].reconciled_with(history[j]) == history[max(i, j)]
}

test "a removal doesn't make another store's copy pass for a newer one" {
  (a, b, c) = (issued_at("a", 0), issued_at("b", 0), issued_at("c", 0))
  ours = Catalog { entries: [b], removals: [a] }
  theirs = each(
    Catalog { entries: [a, c] },
    Catalog { entries: [b], removals: [c] },
    Catalog { entries: [b], removals: [c, a] },
    Catalog { removals: [a, c] },
  )

  expect ours.reconciled_with(theirs) is none and theirs.reconciled_with(ours) is none
}
