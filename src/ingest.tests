import io
import system { FakeDisk }
import ./by_hand { put_folder, put_link, tree }
import ./publish
import ./sample_store { Obstacle, Spot, ingest_sample, put_in_the_way }
import ./samples { Sample }

with Fs, Disk, FileInfo, FileControl = FakeDisk.new()

type Obstacles = List<(Spot, Obstacle)> where it.size <= 4

test "whatever is in the way, an ingest keeps the intact chunks and ends with the run's files" (
  obstacles: Obstacles,
  is_published: Bool,
) {
  ingest_sample("b", 100)
  ingest_sample("a", 0)
  if is_published { publish.publish(Store("s"), "a") }
  healthy = tree("s")
  for (spot, obstacle) in obstacles { put_in_the_way("a", spot, obstacle) }
  before = tree("s")
  if is_published {
    expect ingest_sample("a", 200) fails Problem.already_published("a")
    expect tree("s") == before
  }

  kept =
    healthy.count((path, found) => path.starts_with("runs/a/chunks/") and before.get(path) == found)
  io.save("in.grid", Sample {}.file())
  expect ingest(Store("s"), run_files.open("in.grid"), 2) == Summary { written: 4 - kept, kept }
  expect tree("s") == healthy and io.read("in.grid") == Sample {}.file()
}

test "a chunk that's read through a link is kept, though what it leads to is cleared or rewritten" {
  ingest_sample("a", 0)
  publish.publish(Store("s"), "a")
  healthy = tree("s")
  (target, written) = each((".copy", 0), ("stray/3", 0), ("0", 1))
  io.make_folders("s/runs/a/chunks/stray")
  io.rename("s/runs/a/chunks/3", system.any_path("s/runs/a/chunks/{target}"))
  put_link("s/runs/a/chunks/3", system.any_path(target))
  expect ingest(Store("s"), run_files.open("in.grid"), 2) == Summary { written, kept: 4 - written }
  expect tree("s") == healthy
}

test "links that work, and that an ingest won't break, stay as they are" {
  file = Sample { hours: [0, 6], latitudes: [0], longitudes: [0] }.file()
  io.save("in.grid", concat([file[..file.size - 8], "AAAAAAAA"]))
  _ = ingest(Store("s"), run_files.open("in.grid"), 2)
  put_link("s/runs/a/chunks/1", "0")
  io.rename("s/runs/a/chunks", "s/runs/a/moved")
  put_link("s/runs/a/chunks", "moved")
  before = tree("s")
  expect ingest(Store("s"), run_files.open("in.grid"), 2) == Summary { written: 0, kept: 2 }
  expect tree("s") == before
}

test "a name that only reads as a chunk's number is a stray" {
  ingest_sample("a", 0)
  healthy = tree("s")
  put_folder("s/runs/a/chunks/00")
  ingest_sample("a", 0)
  expect tree("s") == healthy
}

test "an absolute link is read through only if it leads into the run's own folder" {
  ingest_sample("a", 0)
  healthy = tree("s")
  (target, written) = each(("s/runs/a/chunks/moved", 0), ("elsewhere/a/moved", 1), ("moved", 1))
  io.make_folders("elsewhere/a")
  io.rename("s/runs/a/chunks/3", system.any_path(target))
  put_link("s/runs/a/chunks/3", system.any_path("{io.real_path(".")}/{target}"))
  expect ingest(Store("s"), run_files.open("in.grid"), 2) == Summary { written, kept: 4 - written }
  expect tree("s") == healthy
}
