// Copies a run file into a store, and keeps the chunks that are already right.
import tasks
import ./catalog { Catalog }
import ./chunks { Band, Manifest, Side }
import ./problems { Problem }
import ./run_files { BadInput, RunFile }
import ./store { Run, Store }

// Most of an ingest's time is spent waiting for syncs, and a disk can do several of those together.
const bands_at_once = 16

pub data Summary { written: Int, kept: Int }

type Job =
  | mend(Manifest)  // The name was once published, with this manifest.
  | replace         // It never was, so any earlier input gives way.

// What an ingest has to do once its input is accepted.
data Admission {
  job: Job,
  is_linked_to: Bool,  // A published run's link leads to or through the new folder.
}

// There's no record of progress to go stale. The input says what each chunk has to be, and the
// chunk's own file says whether it's done.
pub fn ingest(store: Store, input: RunFile, side: Side) -> Summary {
  // The manifest that it goes by is the one for this input's values.
  claim before complete_run(target, listed, _) {
    target == store.run(input.grid.run)
      and listed.grid == input.grid
      and every values: List<u8> { not input.holds(values) or listed.describes(values) }
  }

  claim before complete_run(target, _, _) {
    Store.make_folders_durable(store, target) returned _
      and Run.make_chunks_folder(target) returned _
  }

  claim if succeeds { complete_run returned _ }

  // Other input changes no file of a published run. The lock keeps out a publish meanwhile.
  claim never uses files except [
    files.read,
    Store.make_and_lock,
    Store.unmark_removing,
    Run.is_new_folder,
    Run.mark_new_folder,
    Run.unmark_new_folder,
    Run.make_chunks_folder,
    Run.remove_manifest,
    Run.remove_empty_folders,
    complete_run,
  ]
  claim before Store.read_published(_) { Run.lock(store.run(input.grid.run)) returned _ }
  claim before Run.remove_manifest(target) { is_unpublished(store, target) }
  claim before complete_run(target, listed, _) { may_write(store, target, listed) }
  claim before Run.mark_new_folder(target) { is_accepted(store, target, input) }
  claim before Run.make_chunks_folder(target) { is_accepted(store, target, input) }
  claim before Run.unmark_new_folder(target) { is_accepted(store, target, input) }

  store.check_catalog()
  run = store.run(input.grid.run)
  store.check_not_linked(run)
  _lock = store.make_and_lock(run)
  admission = admit(store, run, input, side)
  manifest = prepare(store, run, admission, input, side)
  summary = complete_run(run, manifest, input)
  run.unmark_new_folder()
  summary
}

// Fails if the input mustn't go in the run's folder. It changes no file, so a refusal does no harm.
fn admit(store: Store, run: Run, input: RunFile, side: Side) -> Admission {
  published = store.read_published()
  is_linked_to = check_links(store, run)
  job = check_reservation(published, run, input, side)
  Admission { job, is_linked_to }
}

// Fails if a published run's link needs the folder. A new one holds nothing of that run's, so then
// it just returns true.
fn check_links(store: Store, run: Run) -> Bool {
  need = store.first_need([run.name], :published) else return false
  if not run.is_new_folder() { fail Problem.would_overwrite(run.name, need.run) }
  true
}

// A name that was ever published only accepts the input that it came from.
fn check_reservation(published: Catalog, run: Run, input: RunFile, side: Side) -> Job {
  entry = published.reservation(run.name) else return :replace
  offered = Manifest.of(input, side)
  if offered.fingerprint() == entry.fingerprint { return :mend(offered) }
  if not published.is_removed(run.name) { fail Problem.already_published(run.name) }

  // The folder may have been made just for the lock, and a removed run should leave none.
  run.remove_empty_folders()
  fail Problem.reserved(run.name)
}

// Readies the run's folder for its chunks, and returns the manifest that lists them.
fn prepare(
  store: Store,
  run: Run,
  take admission: Admission,
  input: RunFile,
  side: Side,
) -> Manifest {
  if admission.is_linked_to { run.mark_new_folder() }
  run.make_chunks_folder()
  manifest = match take admission.job {
    :mend(published) => published
    :replace => {
      // This comes before the long read, so that an earlier input can't be published by mistake.
      run.remove_manifest()
      Manifest.of(input, side)
    }
  }

  // A prune mustn't take these files for what a killed removal left.
  store.unmark_removing(run.name)
  manifest
}

// Makes the run's files those that the manifest lists.
fn complete_run(run: Run, manifest: Manifest, input: RunFile) -> Summary {
  proved require manifest.grid == input.grid,
    manifest.checksums.size == manifest.layout().chunk_count()

  claim never uses files except [
    files.read,
    Run.make_way,
    complete_band,
    Run.clear_strays,
    Run.sync_names,
    Run.save_manifest,
  ]
  claim before Run.make_way(target, listed) { target == run and listed == manifest }
  claim before complete_band(target, listed, _, _) { target == run and listed == manifest }
  claim before Run.clear_strays(target, listed) { target == run and listed == manifest }

  // The manifest is saved last, when each of its chunks has been found intact or has been written.
  claim before Run.save_manifest(target, saved) {
    target == run
      and saved == manifest
      and RunFile.check_unchanged returned _
      and Run.sync_names(run) returned _
      and every number in 0..manifest.checksums.size { is_done(run, manifest, number) }
  }

  claim if succeeds { Run.save_manifest returned _ }

  run.make_way(manifest)
  bands = manifest.tiling().bands()
  written = tasks.map(bands, bands_at_once, band => complete_band(run, manifest, input, band)).sum()

  spec layout = manifest.layout()
  prove every band in bands {
    every tile in 0..layout.tiles() {
      is_done(run, manifest, layout.number(band.field, band.index, tile))
    }
  }

  prove every number in 0..manifest.checksums.size { is_done(run, manifest, number) } by {
    at = number / layout.tiles()
    prove 0 <= at < bands.size  // This is the chunk's band.
    prove number == layout.number(bands[at].field, bands[at].index, number % layout.tiles())
  }

  input.check_unchanged()
  run.clear_strays(manifest)
  run.sync_names()
  run.save_manifest(manifest)
  Summary { written, kept: manifest.checksums.size - written }
}

// Writes the band's chunks that aren't intact, and returns how many those were.
fn complete_band(run: Run, manifest: Manifest, input: RunFile, band: Band) -> Int {
  proved require manifest.grid == input.grid
  proved require 0 <= band.field < manifest.layout().fields,
    0 <= band.index < manifest.layout().bands()

  // An intact chunk is left alone, and the rest are written.
  claim never uses files except [files.read, Run.save_chunk]
  claim before Run.save_chunk(target, listed, number, _) {
    target == run and listed == manifest and run.found_wanting(manifest, number)
  }

  claim if succeeds {
    every tile in 0..manifest.layout().tiles() {
      is_done(run, manifest, manifest.layout().number(band.field, band.index, tile))
    }
  }

  tiling = manifest.tiling()
  spec layout = manifest.layout()
  var needed = List<Int>()
  for tile in 0..tiling.tiles_per_band() {
    invariant every each in needed {
      0 <= each < tile and run.found_wanting(manifest, layout.number(band.field, band.index, each))
    }

    invariant every each in 0..tile {
      needed.has(each) or run.found_intact(manifest, layout.number(band.field, band.index, each))
    }

    if run.intact_chunk(manifest, tiling.number(band, tile)) is none { needed.push(tile) }
  }

  if needed.is_empty() { return 0 }

  rows = tiling.read_band(input, band)
  for at, tile in needed {
    invariant every each in needed[..at] {
      is_done(run, manifest, layout.number(band.field, band.index, each))
    }

    number = tiling.number(band, tile)
    chunk = tiling.cut(rows, tile)
    if not manifest.matches(number, chunk) { fail BadInput.changed }
    run.save_chunk(manifest, number, chunk)
  }

  needed.size
}

spec fn is_done(run: Run, manifest: Manifest, number: Int) -> Bool {
  run.found_intact(manifest, number) or Run.save_chunk(run, manifest, number, _) returned _
}

spec fn is_unpublished(store: Store, run: Run) -> Bool {
  run == store.run(run.name)
    and any Store.read_published(from) returned published {
      from == store and published.reservation(run.name) is none
    }
}

// True if the run isn't published, or was published with this very manifest.
spec fn may_write(store: Store, run: Run, manifest: Manifest) -> Bool {
  run == store.run(run.name)
    and any Store.read_published(from) returned published {
      from == store
        and if published.reservation(run.name) is some(entry) {
          entry.fingerprint == manifest.fingerprint()
        }
    }
}

// True if the run isn't published, or was published with the manifest that this input gave.
spec fn is_accepted(store: Store, run: Run, input: RunFile) -> Bool {
  is_unpublished(store, run)
    or any Manifest.of(from, _) returned manifest {
      from.grid == input.grid and may_write(store, run, manifest)
    }
}
