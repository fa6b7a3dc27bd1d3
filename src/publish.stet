// Shows an ingested run to readers.
import io
import ./catalog { Entry }
import ./grids { RunName }
import ./layouts { Point }
import ./problems { Problem }
import ./store { Run, Store }

// It's safe to publish a run again. That checks its chunks and saves both records, so it also
// finishes what a killed command left in one of them. The run keeps its place in the order, unless
// a killed removal had taken it out of the ledger. Then it comes back as the one published last.
pub fn publish(store: Store, name: RunName) {
  // A run enters the catalog only after each chunk of its manifest was found intact, and those
  // have every point of its grid. All of its files are on disk by then, whoever wrote them.
  claim before Store.add_to_catalog(target, entry) {
    target == store
      and entry.run == name
      and any Run.read_manifest(checked) returned some((listed, sum)) {
        checked == store.run(name)
          and entry.issued == listed.grid.issued
          and entry.fingerprint == sum
          and store.has_synced(checked)
          and every at in 0..listed.checksums.size {
            Run.read_chunk(checked, listed, at) returned _
          }
          and every point: Point {
            not listed.layout().has(point)
              or Run.read_chunk(checked, listed, listed.layout().chunk_at(point)) returned _
          }
      }
  }

  // It changes none of the run's files, and takes the lock that keeps an ingest from doing so.
  claim never uses files except [
    files.read,
    Store.ensure_ledger,
    Run.lock,
    Store.sync_run,
    Store.add_to_catalog,
  ]
  claim before Run.read_manifest(checked) { Run.lock(checked) returned _ }
  claim if succeeds { Store.add_to_catalog returned _ }

  store.check_catalog()
  store.ensure_ledger()

  run = store.run(name)
  _lock = run.lock() catch io.Error { reason: :missing, .. } { fail Problem.not_ingested(name) }

  (manifest, fingerprint) = run.read_manifest() else fail Problem.unfinished(name)
  run.check_chunks(manifest)

  prove every point: Point {
    if manifest.layout().has(point) {
      0 <= manifest.layout().chunk_at(point) < manifest.checksums.size
    }
  } by {
    layouts.every_point_has_a_chunk(manifest.layout(), point)
  }

  store.sync_run(run)

  // Without this step, the proof takes a long search.
  prove every at in 0..manifest.checksums.size { Run.read_chunk(run, manifest, at) returned _ }
  store.add_to_catalog(Entry { run: name, issued: manifest.grid.issued, fingerprint })
}
