import io
import system { FakeDisk }
import ./ingest
import ./run_files
import ./samples { Sample }

with Fs, Disk, FileInfo, FileControl = FakeDisk.new()

// Copies a run's folder into the store s as cp does, with no syncs.
fn copy_run_in(from: Path) {
  io.make_folders("s/runs/a/chunks", durable: false)
  io.copy_file("{from}/manifest", "s/runs/a/manifest", durable: false)
  for name in io.list_names("{from}/chunks") {
    io.copy_file("{from}/chunks/{name}", "s/runs/a/chunks/{name}", durable: false)
  }
}

test "a run that was copied in is safely on disk once it's published" {
  io.save("a.grid", Sample {}.file())
  _ = ingest.ingest(Store("staging"), run_files.open("a.grid"), 2)
  if each(true, false) { io.make_folders("s/runs") }  // Otherwise the copy makes the store too.
  copy_run_in("staging/runs/a")
  store = Store("s")
  publish(store, "a")
  Disk.restart(each(0..10))

  entry = store.read_catalog().find("a") else panic("it's still published")
  manifest = store.run("a").published_manifest(entry)
  for number in 0..4 {
    expect store.run("a").read_chunk(manifest, number) == io.read("staging/runs/a/chunks/{number}")
  }
}
