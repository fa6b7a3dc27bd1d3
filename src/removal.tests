import file_details
import system { FakeDisk }
import tasks
import ./catalog
import ./ingest
import ./publish
import ./run_files
import ./samples { Sample }

with Fs, Disk, FileInfo, FileControl = FakeDisk.new()

fn add_run(name: RunName, is_published: Bool = true) {
  io.save("in.grid", Sample { run: name }.file())
  _ = ingest.ingest(Store("s"), run_files.open("in.grid"), 2)
  if is_published { publish.publish(Store("s"), name) }
}

fn link(at: Path, target: Path) {
  io.remove_tree(at)
  file_details.make_symlink(target, at)
}

test "of a link, only the link goes" {
  add_run("a")
  add_run("b", each(true, false))
  io.make_folders("outside/chunks")
  io.save("outside/chunks/0", "kept")
  match each(0..10) {
    0 => link("s/runs/b", "a")
    1 => link("s/runs/b", "../../outside")
    2 => link("s/runs/b", "nowhere")
    3 => link("s/runs/b", "b")
    4 => link("s/runs/b", "..")
    5 => link("s/runs/b/chunks", "../a/chunks")
    6 => link("s/runs/b/chunks", "../../../outside/chunks")
    7 => link("s/runs/b/chunks", "chunks")
    8 => link("s/runs/b/chunks", ".")
    else => link("s/runs/b/chunks/0", "../../a/chunks/0")
  }

  expect Store("s").unlisted_runs(catalog.Catalog {}) == ["a", "b"]
  remove(Store("s"), "b")
  expect io.list_names("s/runs") == ["a"]
  expect io.read_text("outside/chunks/0") == "kept"
  publish.publish(Store("s"), "a")  // This checks every chunk.
}

test "a run that was moved and linked to isn't deleted under its folder's name" {
  add_run("a")
  io.rename("s/runs/a", "s/runs/moved")
  link("s/runs/between", "moved")
  link("s/runs/a", "between")
  name: RunName = each("moved", "between")
  expect remove(Store("s"), name) fails Problem.shares_folder(name, "a")
  publish.publish(Store("s"), "a")

  remove(Store("s"), "a")
  expect io.list_names("s/runs") == ["between", "moved"] and io.exists("s/runs/moved/manifest")
  remove(Store("s"), name)
  expect not io.exists("s/runs/{name}")
}

test "a link that a slice is reading through stays until the slice is over" {
  add_run("a")
  io.rename("s/runs/a", "s/runs/moved")
  link("s/runs/a", "moved")
  _ = tasks.all(
    () => {
      _hold = Store("s").run("a").hold()
      _ = tasks.sleep(2s)
      expect io.exists("s/runs/a/chunks/0")
    },
    () => {
      _ = tasks.sleep(1s)
      remove(Store("s"), "a")
    },
  )

  expect io.list_names("s/runs") == ["moved"]
}

test "a prune goes on past a batch, in order" {
  names: List<RunName> = ["e", "d", "c", "b", "a"]
  for name in names { add_run(name) }
  var removed = List<RunName>()
  prune(Store("s"), 1, each(1..=5), name => removed.push(name))
  expect removed == names[..4] and io.list_names("s/runs") == ["a"]
  expect Store("s").marked_runs().is_empty()
}
