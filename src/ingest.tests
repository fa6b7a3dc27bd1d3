import file_details
import io
import system { FakeDisk }
import ./by_hand { put_link, tree }
import ./grids { RunName }
import ./publish
import ./samples { Sample }

with Fs, Disk, FileInfo, FileControl = FakeDisk.new()

fn ingest_sample(name: RunName, first_value: Int) {
  io.save("in.grid", Sample { run: name, first_value }.file())
  _ = ingest(Store("s"), run_files.open("in.grid"), 2)
}

// Returns the files that a slice of run a reads.
fn files_of_a() -> List<List<u8>> {
  [io.read("s/runs/a/manifest")] + List.filled_by(4, number => io.read("s/runs/a/chunks/{number}"))
}

test "an ingest doesn't follow a link into a published run's folder" {
  ingest_sample("a", 0)
  publish.publish(Store("s"), "a")
  before = files_of_a()
  file_details.make_symlink("a", "s/runs/b")
  expect ingest_sample("b", 100) fails Problem.linked_folder("b")
  expect files_of_a() == before
}

// Puts a link to one of run a's files or folders in place of run b's.
fn link_b_to_a() {
  match each(0..4) {
    0 => put_link("s/runs/b", "a")
    1 => put_link("s/runs/b/manifest", "../a/manifest")
    2 => put_link("s/runs/b/chunks", "../a/chunks")
    else => put_link("s/runs/b/chunks/0", "../../a/chunks/0")
  }
}

test "no link lets an ingest or a mending of one run change another that's published" {
  ingest_sample("a", 0)
  ingest_sample("b", 100)
  publish.publish(Store("s"), "a")
  if each(false, true) { publish.publish(Store("s"), "b") }
  before = files_of_a()
  link_b_to_a()
  ingest_sample("b", 100) catch _ {}
  expect files_of_a() == before
}

test "an ingest refuses a folder that a published run was moved to and is linked to" {
  ingest_sample("a", 0)
  publish.publish(Store("s"), "a")
  io.rename("s/runs/a", "s/runs/x")
  put_link("s/runs/a", "x")
  if each(false, true) { io.remove("s/runs/x/manifest") }
  before = tree("s")
  expect ingest_sample("x", 100) fails Problem.would_overwrite("x", "a")
  expect tree("s") == before
}
