import system { FakeDisk }
import tasks
import ./by_hand { put_link, tree }
import ./catalog
import ./ingest
import ./publish
import ./run_files
import ./sample_store {
  NeededSpot, Obstacle, Spot, Target, ingest_and_publish, ingest_sample, put_in_the_way,
}
import ./samples { Sample }

with Fs, Disk, FileInfo, FileControl = FakeDisk.new()

test "of a link, only the link goes" {
  ingest_and_publish("a")
  if each(true, false) { ingest_and_publish("b") } else { ingest_sample("b") }
  io.make_folders("outside/chunks")
  io.save("outside/chunks/0", "kept")
  match each(0..10) {
    0 => put_link("s/runs/b", "a")
    1 => put_link("s/runs/b", "../../outside")
    2 => put_link("s/runs/b", "nowhere")
    3 => put_link("s/runs/b", "b")
    4 => put_link("s/runs/b", "..")
    5 => put_link("s/runs/b/chunks", "../a/chunks")
    6 => put_link("s/runs/b/chunks", "../../../outside/chunks")
    7 => put_link("s/runs/b/chunks", "chunks")
    8 => put_link("s/runs/b/chunks", ".")
    else => put_link("s/runs/b/chunks/0", "../../a/chunks/0")
  }

  expect Store("s").unlisted_runs(catalog.Catalog {}) == ["a", "b"]
  remove(Store("s"), "b")
  expect io.list_names("s/runs") == ["a"]
  expect io.read_text("outside/chunks/0") == "kept"
  publish.publish(Store("s"), "a")  // This checks every chunk.
}

test "a link that a slice is reading through stays until the slice is over" {
  ingest_and_publish("a")
  io.rename("s/runs/a", "s/runs/moved")
  put_link("s/runs/a", "moved")
  _ = tasks.all(
    () => {
      _hold = Store("s").run("a").hold()
      _ = tasks.sleep(2s)
      expect io.exists("s/runs/a/chunks/0")
    },
    () => {
      _ = tasks.sleep(1s)
      remove(Store("s"), "a")
    },
  )

  expect io.list_names("s/runs") == ["moved"]
}

test "a prune goes on past a batch, in order" {
  names: List<RunName> = ["e", "d", "c", "b", "a"]
  for name in names { ingest_and_publish(name) }
  var removed = List<RunName>()
  prune(Store("s"), 1, each(1..=5), name => removed.push(name))
  expect removed == names[..4] and io.list_names("s/runs") == ["a"]
  expect Store("s").runs_marked_removing().is_empty()
}

type Condition = whole | gone | other_input | damaged(NeededSpot, Obstacle)

fn put_in(condition: Condition, name: RunName) {
  folder: Path = "s/runs/{name}"
  match condition {
    :whole => {}
    :gone => io.remove_tree(folder)
    :other_input => {
      io.save("in.grid", Sample { run: name, first_value: 100 }.file())
      _ = ingest.ingest(Store("elsewhere"), run_files.open("in.grid"), 2)
      io.remove_tree(folder)
      io.rename("elsewhere/runs/{name}", folder)
    }
    :damaged(spot, obstacle) => put_in_the_way(name, spot, obstacle)
  }
}

type OneToFour = Int where 1 <= it <= 4

test "a prune takes runs off the list just when one that it keeps is whole" (
  conditions: [Condition; 4],
  keep: OneToFour,
  batch_size: OneToFour,
) {
  names: List<RunName> = ["d", "c", "b", "a"]
  for name in names { ingest_and_publish(name) }
  for at, name in names { put_in(conditions[at], name) }
  before = tree("s")
  if keep == 4 or conditions[4 - keep..].has(:whole) {
    prune(Store("s"), keep, batch_size, _ => {})
    expect Store("s").read_catalog().entries.map(entry => entry.run) == names[4 - keep..]
  } else {
    expect prune(Store("s"), keep, batch_size, _ => {}) fails Problem.no_whole_run("a")
    expect tree("s") == before
  }
}

test "whatever is in place of a file that a run needs, a prune finds that it isn't whole" {
  for name in ["b", "a"] { ingest_and_publish(name) }
  obstacle: Obstacle = each(:nothing, :file, :folder, :pipe, :link(each(Target.all)))
  put_in_the_way("a", each(Spot.all.filter(spot => spot.is_needed)), obstacle)
  before = tree("s")
  expect prune(Store("s"), 1, report: _ => {}) fails Problem.no_whole_run("a")
  expect tree("s") == before
}

test "a prune notices damage that came while it waited for its turn" {
  for name in ["b", "a"] { ingest_and_publish(name) }
  _ = tasks.all(
    () => {
      _lock = if each(true, false) { Store("s").run("b").lock() } else { Store("s").lock_records() }
      _ = tasks.sleep(2s)
      io.remove("s/runs/a/chunks/0")
    },
    () => {
      _ = tasks.sleep(1s)
      expect prune(Store("s"), 1, report: _ => {}) fails Problem.no_whole_run("a")
    },
  )
}

test "a prune leaves a killed removal's run alone if that's ingested while it waits" {
  for name in ["b", "a"] { ingest_and_publish(name) }
  store = Store("s")
  store.remove_from_catalog(["b"], store.lock_records())
  _ = tasks.all(
    () => {
      // This is what an ingest of b does, when its chunks are all intact.
      _lock = store.run("b").lock()
      _ = tasks.sleep(2s)
      store.unmark_removing("b")
    },
    () => {
      _ = tasks.sleep(1s)
      prune(store, 1, report: _ => {})
    },
  )

  expect publish.publish(store, "b") succeeds
}

test "a prune isn't refused for a run that it picked before a wait, and now keeps" {
  for name in ["x", "last"] { ingest_and_publish(name) }
  _ = tasks.all(
    () => {
      _lock = Store("s").run("x").lock()
      _ = tasks.sleep(2s)
      remove(Store("s"), "last")
      ingest_sample("a")
      io.rename("s/runs/a", "s/runs/x/moved")
      put_link("s/runs/a", "x/moved")
    },
    () => {
      _ = tasks.sleep(1s)
      prune(Store("s"), 1, report: _ => {})
    },
  )

  expect Store("s").read_catalog().entries.map(entry => entry.run) == ["x"]
}

test "with no catalog or ledger, a link is still listed, and only the link goes" {
  io.make_folders("s/runs/exp1")
  io.save("s/runs/exp1/results.txt", "mine")
  before = tree("s")
  match each(0..3) {
    0 => put_link("s/runs/b", "exp1")
    1 => put_link("s/runs/b", "nowhere")
    else => {
      io.make_folders("s/runs/b")
      put_link("s/runs/b/chunks", "../exp1")
      put_link("s/runs/b/stray", "../exp1")
    }
  }

  expect Store("s").unlisted_runs(catalog.Catalog {}) == ["b"]
  remove(Store("s"), "b")
  expect tree("s") == before
}
