import file_details
import io
import system { FakeDisk }
import ./grids { RunName }
import ./publish
import ./samples { Sample }

with Fs, Disk, FileInfo, FileControl = FakeDisk.new()

fn ingest_sample(name: RunName, first_value: Int) {
  io.save("in.grid", Sample { run: name, first_value }.file())
  _ = ingest(Store("s"), run_files.open("in.grid"), 2)
}

// Returns the files that a slice of run a reads.
fn files_of_a() -> List<List<u8>> {
  [io.read("s/runs/a/manifest")] + List.filled_by(4, number => io.read("s/runs/a/chunks/{number}"))
}

test "an ingest doesn't follow a link into a published run's folder" {
  ingest_sample("a", 0)
  publish.publish(Store("s"), "a")
  before = files_of_a()
  file_details.make_symlink("a", "s/runs/b")
  ingest_sample("b", 100) catch _ {}
  expect files_of_a() == before
}
