// Shows an ingested run to readers.
import io
import ./catalog { Entry }
import ./grids { RunName }
import ./store { Problem, Run, Store }

// It's safe to publish a run again. That checks its chunks, and changes nothing.
pub fn publish(store: Store, name: RunName) {
  run = store.run(name)
  _lock = run.lock() catch io.Error { reason: :missing, .. } { fail Problem.not_ingested(name) }

  (manifest, fingerprint) = run.read_manifest() else fail Problem.unfinished(name)
  for number in 0..manifest.checksums.size { _ = run.read_chunk(manifest, number) }

  run.sync_names()
  store.add_to_catalog(Entry { run: name, issued: manifest.grid.issued, fingerprint })
}
