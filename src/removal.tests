import system { FakeDisk }
import tasks
import ./by_hand { put_link, tree }
import ./catalog
import ./ingest
import ./publish
import ./run_files
import ./sample_store {
  NeededSpot, Obstacle, Spot, Target, ingest_and_publish, ingest_sample, put_in_the_way,
}
import ./samples { Sample }

with Fs, Disk, FileInfo, FileControl = FakeDisk.new()

test "of a link, only the link goes" {
  ingest_and_publish("a")
  if each(true, false) { ingest_and_publish("b") } else { ingest_sample("b") }
  io.make_folders("outside/chunks")
  io.save("outside/chunks/0", "kept")
  match each(0..10) {
    0 => put_link("s/runs/b", "a")
    1 => put_link("s/runs/b", "../../outside")
    2 => put_link("s/runs/b", "nowhere")
    3 => put_link("s/runs/b", "b")
    4 => put_link("s/runs/b", "..")
    5 => put_link("s/runs/b/chunks", "../a/chunks")
    6 => put_link("s/runs/b/chunks", "../../../outside/chunks")
    7 => put_link("s/runs/b/chunks", "chunks")
    8 => put_link("s/runs/b/chunks", ".")
    else => put_link("s/runs/b/chunks/0", "../../a/chunks/0")
  }

  expect Store("s").unlisted_runs(catalog.Catalog {}) == ["a", "b"]
  remove(Store("s"), "b")
  expect io.list_names("s/runs") == ["a"]
  expect io.read_text("outside/chunks/0") == "kept"
  publish.publish(Store("s"), "a")  // This checks every chunk.
}

test "a run that was moved and linked to isn't deleted under its folder's name" {
  ingest_and_publish("a")
  io.rename("s/runs/a", "s/runs/moved")
  put_link("s/runs/between", "moved")
  put_link("s/runs/a", "between")
  name: RunName = each("moved", "between")
  expect remove(Store("s"), name) fails Problem.shares_folder(name, "a")
  publish.publish(Store("s"), "a")

  remove(Store("s"), "a")
  expect io.list_names("s/runs") == ["between", "moved"] and io.exists("s/runs/moved/manifest")
  remove(Store("s"), name)
  expect not io.exists("s/runs/{name}")
}

test "a link that a slice is reading through stays until the slice is over" {
  ingest_and_publish("a")
  io.rename("s/runs/a", "s/runs/moved")
  put_link("s/runs/a", "moved")
  _ = tasks.all(
    () => {
      _hold = Store("s").run("a").hold()
      _ = tasks.sleep(2s)
      expect io.exists("s/runs/a/chunks/0")
    },
    () => {
      _ = tasks.sleep(1s)
      remove(Store("s"), "a")
    },
  )

  expect io.list_names("s/runs") == ["moved"]
}

test "a prune goes on past a batch, in order" {
  names: List<RunName> = ["e", "d", "c", "b", "a"]
  for name in names { ingest_and_publish(name) }
  var removed = List<RunName>()
  prune(Store("s"), 1, each(1..=5), name => removed.push(name))
  expect removed == names[..4] and io.list_names("s/runs") == ["a"]
  expect Store("s").runs_marked_removing().is_empty()
}

type Condition = whole | gone | other_input | damaged(NeededSpot, Obstacle)

fn put_in(condition: Condition, name: RunName) {
  folder: Path = "s/runs/{name}"
  match condition {
    :whole => {}
    :gone => io.remove_tree(folder)
    :other_input => {
      io.save("in.grid", Sample { run: name, first_value: 100 }.file())
      _ = ingest.ingest(Store("elsewhere"), run_files.open("in.grid"), 2)
      io.remove_tree(folder)
      io.rename("elsewhere/runs/{name}", folder)
    }
    :damaged(spot, obstacle) => put_in_the_way(name, spot, obstacle)
  }
}

type OneToFour = Int where 1 <= it <= 4

test "a prune takes runs off the list just when one that it keeps is whole" (
  conditions: [Condition; 4],
  keep: OneToFour,
  batch_size: OneToFour,
) {
  names: List<RunName> = ["d", "c", "b", "a"]
  for name in names { ingest_and_publish(name) }
  for at, name in names { put_in(conditions[at], name) }
  before = tree("s")
  if keep == 4 or conditions[4 - keep..].has(:whole) {
    prune(Store("s"), keep, batch_size, _ => {})
    expect Store("s").read_catalog().entries.map(entry => entry.run) == names[4 - keep..]
  } else {
    expect prune(Store("s"), keep, batch_size, _ => {}) fails Problem.no_whole_run("a")
    expect tree("s") == before
  }
}

test "whatever is in place of a file that a run needs, a prune finds that it isn't whole" {
  for name in ["b", "a"] { ingest_and_publish(name) }
  obstacle: Obstacle = each(:nothing, :file, :folder, :pipe, :link(each(Target.all)))
  put_in_the_way("a", each(Spot.all.filter(spot => spot.is_needed)), obstacle)
  before = tree("s")
  expect prune(Store("s"), 1, report: _ => {}) fails Problem.no_whole_run("a")
  expect tree("s") == before
}

test "a prune notices damage that came while it waited for its turn" {
  for name in ["b", "a"] { ingest_and_publish(name) }
  _ = tasks.all(
    () => {
      _lock = if each(true, false) { Store("s").run("b").lock() } else { Store("s").lock_records() }
      _ = tasks.sleep(2s)
      io.remove("s/runs/a/chunks/0")
    },
    () => {
      _ = tasks.sleep(1s)
      expect prune(Store("s"), 1, report: _ => {}) fails Problem.no_whole_run("a")
    },
  )
}

test "a run that's read through a link keeps its chunks when its manifest is damaged" {
  ingest_and_publish("a")
  io.rename("s/runs/a", "s/runs/x")
  put_link("s/runs/a", "x")
  io.save("s/runs/x/manifest", "cut short")
  before = tree("s")
  expect remove(Store("s"), "x") fails Problem.shares_folder("x", "a")
  expect tree("s") == before

  remove(Store("s"), "a")
  expect io.list_names("s/runs") == ["x"] and io.list_names("s/runs/x/chunks").size == 4
}

test "a folder that a published run's link passes through isn't removed" {
  ingest_and_publish("a")
  io.make_folders("s/runs/x")
  io.rename("s/runs/a", "s/runs/y")
  put_link("s/runs/x/hop", "../y")
  put_link("s/runs/a", "x/hop")
  before = tree("s")
  expect remove(Store("s"), "x") fails Problem.shares_folder("x", "a")
  expect tree("s") == before
}

type Neighbor = x | y | z
type Depth = at_name | in_folder | among_chunks
type Spelling = relative | absolute | by_way_of_store | by_way_of(Neighbor)

// A place in runs/ for a's folder or for a link on the way there, and how a link to it is written.
data Place { owner: Neighbor, depth: Depth, spelling: Spelling }
type Places = List<Place> where 1 <= it.size <= 3

fn Place.below_runs(self) -> Text {
  match @depth {
    :at_name => "{@owner.name}"
    :in_folder => "{@owner.name}/moved"
    :among_chunks => "{@owner.name}/chunks/moved"
  }
}

fn Place.target(self, from: Str) -> Path {
  runs = "./" + "../".repeat(from.count("/"))
  system.any_path(match @spelling {
    :relative => "{runs}{@below_runs()}"
    :absolute => "{io.real_path("s/runs")}/{@below_runs()}"
    :by_way_of_store => "{runs}../../s/runs/{@below_runs()}"
    :by_way_of(other) => "{runs}{other.name}/../{@below_runs()}"
  })
}

// Moves a's folder to each place in turn, and leaves a link behind each time.
fn move_a(places: [Place]) {
  var at = "a", used = Set<Neighbor>()
  for place in places {
    if not used.add(place.owner) { continue }
    (from, to) = (system.any_path("s/runs/{at}"), system.any_path("s/runs/{place.below_runs()}"))
    io.remove_tree(to)
    io.rename(from, to)
    put_link(from, place.target(at))
    at = place.below_runs()
  }
}

// The disk itself follows the links here, since this path has no name from data.
fn reaches_a_folder(run: Str) -> Bool {
  (io.stat(system.any_path("s/runs/{run}")) catch _ { none })?.kind == :folder
}

// Returns the first other run that loses its folder when this name is moved aside. A neighbor that
// was replaced by one of the links is still published, so it counts too.
fn run_that_needs(name: RunName) -> RunName? {
  runs: List<RunName> = ["a", "x", "y", "z"]
  others = runs.filter(run => run != name and reaches_a_folder(run))
  io.rename("s/runs/{name}", "aside")
  found: RunName? = others.first_where(run => not reaches_a_folder(run))
  io.rename("aside", "s/runs/{name}")
  found
}

type Command = ingest | remove | prune | dry_run

test "a name is refused just when a published run's link needs it, and then nothing changes" (
  places: Places,
  lost: NeededSpot?,
  neighbor: Neighbor,
  command: Command,
) {
  name: RunName = "{neighbor.name}"
  ingest_and_publish(name)
  for other in ["x", "y", "z", "a", "last"].filter(other => other != name) {
    ingest_and_publish(other)
  }

  if lost is some(spot) { put_in_the_way("a", spot, :nothing) }
  move_a(places)
  io.save("in.grid", Sample { run: name }.file())

  (needy, before) = (run_that_needs(name), tree("s"))
  refusal: Problem? = {
    match command {
      :ingest => _ = ingest.ingest(Store("s"), run_files.open("in.grid"), 2)
      :remove => remove(Store("s"), name)
      :prune => prune(Store("s"), 4, report: _ => {})
      :dry_run => _ = dry_run(Store("s"), 4)
    }

    none
  } catch Problem(problem) {
    problem
  }

  if needy is some(run) and command is :ingest {
    expect refusal == :would_overwrite(name, run) and tree("s") == before
  } else if needy is some(run) {
    expect refusal == :shares_folder(name, run) and tree("s") == before
  } else if command is :ingest and before["runs/{name}"] is :link(_) {
    expect refusal == :linked_folder(name)
  } else {
    expect refusal is none
  }
}

test "a run's link counts even if it was made for another run, whose own link loops" {
  for name in ["x", "y", "a"] { ingest_and_publish(name) }
  move_a([
    Place { owner: :y, depth: :at_name, spelling: :by_way_of(:y) },
    Place { owner: :x, depth: :in_folder, spelling: :relative },
  ])

  expect remove(Store("s"), "x") fails Problem.shares_folder("x", "y")
}

test "a link blocks nothing if it leads nowhere, or if its damaged run isn't published" {
  ingest_and_publish("x")
  is_published = each(true, false)
  if is_published { ingest_and_publish("a") } else { ingest_sample("a") }
  io.save("s/runs/x/notes", "")
  put_link("s/runs/x/loop", "../a")
  put_link(
    "s/runs/a",
    if is_published { each("x/none", "x/notes", "x/loop", "/s/runs/x") } else { "x" },
  )
  ingest_and_publish("x")
  remove(Store("s"), "x")
  expect io.list_names("s/runs") == ["a"]
}

test "a removal refuses a name that a run came to need while it waited" {
  for name in ["x", "y"] { ingest_and_publish(name) }
  ingest_sample("a")
  io.rename("s/runs/a", "s/runs/moved")
  put_link("s/runs/x/hop", "../moved")
  put_link("s/runs/a", "x/hop")
  _ = tasks.all(
    () => {
      _lock = Store("s").run("x").lock()
      _ = tasks.sleep(2s)
      publish.publish(Store("s"), "a")
    },
    () => {
      _ = tasks.sleep(1s)
      expect remove(Store("s"), "x") fails Problem.shares_folder("x", "a")
    },
  )
}

test "a prune changes nothing if a name in a later batch is needed" {
  for name in ["y", "x", "a"] { ingest_and_publish(name) }
  io.rename("s/runs/a", "s/runs/x/moved")
  put_link("s/runs/a", "x/moved")
  before = tree("s")
  expect prune(Store("s"), 1, 1, _ => {}) fails Problem.shares_folder("x", "a")
  expect tree("s") == before
}

test "with no catalog or ledger, a link is still listed, and only the link goes" {
  io.make_folders("s/runs/exp1")
  io.save("s/runs/exp1/results.txt", "mine")
  before = tree("s")
  match each(0..3) {
    0 => put_link("s/runs/b", "exp1")
    1 => put_link("s/runs/b", "nowhere")
    else => {
      io.make_folders("s/runs/b")
      put_link("s/runs/b/chunks", "../exp1")
      put_link("s/runs/b/stray", "../exp1")
    }
  }

  expect Store("s").unlisted_runs(catalog.Catalog {}) == ["b"]
  remove(Store("s"), "b")
  expect tree("s") == before
}

test "a run's link counts while either the catalog or the ledger has the run" {
  ingest_and_publish("b")
  before_publish = io.read("s/catalog")
  ingest_and_publish("a")
  after_publish = io.read("s/catalog")
  if each(true, false) {
    io.save("s/catalog", before_publish)
  } else {
    remove(Store("s"), "a")
    io.save("s/catalog", after_publish)
  }

  io.make_folders("s/runs/x")
  io.save("s/runs/x/notes", "")
  put_link("s/runs/a", "x")
  expect remove(Store("s"), "x") fails Problem.shares_folder("x", "a")
  expect ingest_and_publish("x") fails Problem.would_overwrite("x", "a")
}

test "an unpublished run's link keeps its folder from a removal, but not from an ingest" {
  ingest_sample("a")
  io.rename("s/runs/a", "s/runs/x")
  for link in ["a", "second"] { put_link("s/runs/{link}", "x") }
  name: RunName = each("x", "second")
  expect remove(Store("s"), name) fails Problem.shares_folder(name, "a")

  ingest_sample("x")
  remove(Store("s"), name)
}
