import system { FakeDisk }
import tasks
import ./by_hand { put_file, put_folder, put_link, tree }
import ./catalog
import ./ingest
import ./publish
import ./run_files
import ./samples { Sample }

with Fs, Disk, FileInfo, FileControl = FakeDisk.new()

fn add_run(name: RunName, is_published: Bool = true) {
  io.save("in.grid", Sample { run: name }.file())
  _ = ingest.ingest(Store("s"), run_files.open("in.grid"), 2)
  if is_published { publish.publish(Store("s"), name) }
}

test "of a link, only the link goes" {
  add_run("a")
  add_run("b", each(true, false))
  io.make_folders("outside/chunks")
  io.save("outside/chunks/0", "kept")
  match each(0..10) {
    0 => put_link("s/runs/b", "a")
    1 => put_link("s/runs/b", "../../outside")
    2 => put_link("s/runs/b", "nowhere")
    3 => put_link("s/runs/b", "b")
    4 => put_link("s/runs/b", "..")
    5 => put_link("s/runs/b/chunks", "../a/chunks")
    6 => put_link("s/runs/b/chunks", "../../../outside/chunks")
    7 => put_link("s/runs/b/chunks", "chunks")
    8 => put_link("s/runs/b/chunks", ".")
    else => put_link("s/runs/b/chunks/0", "../../a/chunks/0")
  }

  expect Store("s").unlisted_runs(catalog.Catalog {}) == ["a", "b"]
  remove(Store("s"), "b")
  expect io.list_names("s/runs") == ["a"]
  expect io.read_text("outside/chunks/0") == "kept"
  publish.publish(Store("s"), "a")  // This checks every chunk.
}

test "a run that was moved and linked to isn't deleted under its folder's name" {
  add_run("a")
  io.rename("s/runs/a", "s/runs/moved")
  put_link("s/runs/between", "moved")
  put_link("s/runs/a", "between")
  name: RunName = each("moved", "between")
  expect remove(Store("s"), name) fails Problem.shares_folder(name, "a")
  publish.publish(Store("s"), "a")

  remove(Store("s"), "a")
  expect io.list_names("s/runs") == ["between", "moved"] and io.exists("s/runs/moved/manifest")
  remove(Store("s"), name)
  expect not io.exists("s/runs/{name}")
}

test "a link that a slice is reading through stays until the slice is over" {
  add_run("a")
  io.rename("s/runs/a", "s/runs/moved")
  put_link("s/runs/a", "moved")
  _ = tasks.all(
    () => {
      _hold = Store("s").run("a").hold()
      _ = tasks.sleep(2s)
      expect io.exists("s/runs/a/chunks/0")
    },
    () => {
      _ = tasks.sleep(1s)
      remove(Store("s"), "a")
    },
  )

  expect io.list_names("s/runs") == ["moved"]
}

test "a prune goes on past a batch, in order" {
  names: List<RunName> = ["e", "d", "c", "b", "a"]
  for name in names { add_run(name) }
  var removed = List<RunName>()
  prune(Store("s"), 1, each(1..=5), name => removed.push(name))
  expect removed == names[..4] and io.list_names("s/runs") == ["a"]
  expect Store("s").marked_runs().is_empty()
}

table RunPart | path: Str {
  manifest    | "manifest"
  chunks      | "chunks"
  first_chunk | "chunks/0"
  last_chunk  | "chunks/3"
}

type Damage = deleted | garbled | folder | dangling_link | link_out
type Condition = whole | gone | other_input | damaged(RunPart, Damage)

fn put_in(condition: Condition, name: RunName) {
  folder: Path = "s/runs/{name}"
  match condition {
    :whole => {}
    :gone => io.remove_tree(folder)
    :other_input => {
      io.save("in.grid", Sample { run: name, first_value: 100 }.file())
      _ = ingest.ingest(Store("elsewhere"), run_files.open("in.grid"), 2)
      io.remove_tree(folder)
      io.rename("elsewhere/runs/{name}", folder)
    }
    :damaged(part, damage) => {
      path = folder.inside(part.path) else panic("it's a relative path")
      match damage {
        :deleted => io.remove_tree(path)
        :garbled => put_file(path, "garbled")
        :folder => put_folder(path)
        :dangling_link => put_link(path, "nowhere")
        :link_out => put_link(path, "../../..")
      }
    }
  }
}

type OneToFour = Int where 1 <= it <= 4

test "a prune takes runs off the list just when one that it keeps is whole" (
  conditions: [Condition; 4],
  keep: OneToFour,
  batch_size: OneToFour,
) {
  names: List<RunName> = ["d", "c", "b", "a"]
  for name in names { add_run(name) }
  for at, name in names { put_in(conditions[at], name) }
  before = tree("s")
  if keep == 4 or conditions[4 - keep..].has(:whole) {
    prune(Store("s"), keep, batch_size, _ => {})
    expect Store("s").read_catalog().entries.map(entry => entry.run) == names[4 - keep..]
  } else {
    expect prune(Store("s"), keep, batch_size, _ => {}) fails Problem.no_whole_run("a")
    expect tree("s") == before
  }
}

test "a prune notices damage that came while it waited for its turn" {
  for name in ["b", "a"] { add_run(name) }
  _ = tasks.all(
    () => {
      _lock = if each(true, false) { Store("s").run("b").lock() } else { Store("s").lock_records() }
      _ = tasks.sleep(2s)
      io.remove("s/runs/a/chunks/0")
    },
    () => {
      _ = tasks.sleep(1s)
      expect prune(Store("s"), 1, report: _ => {}) fails Problem.no_whole_run("a")
    },
  )
}

test "a run that's read through a link keeps its chunks when its manifest is damaged" {
  add_run("a")
  io.rename("s/runs/a", "s/runs/x")
  put_link("s/runs/a", "x")
  io.save("s/runs/x/manifest", "cut short")
  before = tree("s")
  expect remove(Store("s"), "x") fails Problem.shares_folder("x", "a")
  expect tree("s") == before

  remove(Store("s"), "a")
  expect io.list_names("s/runs") == ["x"] and io.list_names("s/runs/x/chunks").size == 4
}

test "a folder that a published run's link passes through isn't removed" {
  add_run("a")
  io.make_folders("s/runs/x")
  io.rename("s/runs/a", "s/runs/y")
  put_link("s/runs/x/hop", "../y")
  put_link("s/runs/a", "x/hop")
  before = tree("s")
  expect remove(Store("s"), "x") fails Problem.shares_folder("x", "a")
  expect tree("s") == before
}
