// A run that was moved by hand, and is read through a link, isn't harmed under another name.
import file_details
import io
import system { FakeDisk }
import tasks
import ./by_hand { put_link, tree }
import ./grids { RunName }
import ./ingest
import ./problems { Problem }
import ./publish
import ./removal
import ./run_files
import ./sample_store { NeededSpot, ingest_and_publish, ingest_sample, put_in_the_way }
import ./samples { Sample }
import ./store { Store }

with Fs, Disk, FileInfo, FileControl = FakeDisk.new()

// Returns the files that a slice of run a reads.
fn files_of_a() -> List<List<u8>> {
  [io.read("s/runs/a/manifest")] + List.filled_by(4, number => io.read("s/runs/a/chunks/{number}"))
}

test "an ingest doesn't follow a link into a published run's folder" {
  ingest_sample("a", 0)
  publish.publish(Store("s"), "a")
  before = files_of_a()
  file_details.make_symlink("a", "s/runs/b")
  expect ingest_sample("b", 100) fails Problem.linked_folder("b")
  expect files_of_a() == before
}

// Puts a link to one of run a's files or folders in place of run b's.
fn link_b_to_a() {
  match each(0..4) {
    0 => put_link("s/runs/b", "a")
    1 => put_link("s/runs/b/manifest", "../a/manifest")
    2 => put_link("s/runs/b/chunks", "../a/chunks")
    else => put_link("s/runs/b/chunks/0", "../../a/chunks/0")
  }
}

test "no link lets an ingest or a mending of one run change another that's published" {
  ingest_sample("a", 0)
  ingest_sample("b", 100)
  publish.publish(Store("s"), "a")
  if each(false, true) { publish.publish(Store("s"), "b") }
  before = files_of_a()
  link_b_to_a()
  ingest_sample("b", 100) catch _ {}
  expect files_of_a() == before
}

test "an ingest refuses a folder that a published run was moved to and is linked to" {
  ingest_sample("a", 0)
  publish.publish(Store("s"), "a")
  io.rename("s/runs/a", "s/runs/x")
  put_link("s/runs/a", "x")
  if each(false, true) { io.remove("s/runs/x/manifest") }
  before = tree("s")
  expect ingest_sample("x", 100) fails Problem.would_overwrite("x", "a")
  expect tree("s") == before
}

test "an ingest that refuses a link names a run that needs it only if the catalog lists that run" {
  ingest_sample("a", 0)
  ingest_sample("b", 100)
  publish.publish(Store("s"), "b")
  older = io.read("s/catalog")
  publish.publish(Store("s"), "a")
  io.rename("s/runs/a", "s/runs/moved")
  put_link("s/runs/x", "moved")
  put_link("s/runs/a", "x")
  if each(false, true) { io.save("s/ledger", "garbage") }
  expect ingest_sample("x", 200) fails Problem.would_overwrite("x", "a")

  io.save("s/catalog", older)
  expect ingest_sample("x", 200) fails Problem.linked_folder("x")
}

test "a run that was moved and linked to isn't deleted under its folder's name" {
  ingest_and_publish("a")
  io.rename("s/runs/a", "s/runs/moved")
  put_link("s/runs/between", "moved")
  put_link("s/runs/a", "between")
  name: RunName = each("moved", "between")
  expect removal.remove(Store("s"), name) fails Problem.shares_folder(name, "a")
  publish.publish(Store("s"), "a")

  removal.remove(Store("s"), "a")
  expect io.list_names("s/runs") == ["between", "moved"] and io.exists("s/runs/moved/manifest")
  removal.remove(Store("s"), name)
  expect not io.exists("s/runs/{name}")
}

test "a run that's read through a link keeps its chunks when its manifest is damaged" {
  ingest_and_publish("a")
  io.rename("s/runs/a", "s/runs/x")
  put_link("s/runs/a", "x")
  io.save("s/runs/x/manifest", "cut short")
  before = tree("s")
  expect removal.remove(Store("s"), "x") fails Problem.shares_folder("x", "a")
  expect tree("s") == before

  removal.remove(Store("s"), "a")
  expect io.list_names("s/runs") == ["x"] and io.list_names("s/runs/x/chunks").size == 4
}

test "a folder that a published run's link passes through isn't removed" {
  ingest_and_publish("a")
  io.make_folders("s/runs/x")
  io.rename("s/runs/a", "s/runs/y")
  put_link("s/runs/x/hop", "../y")
  put_link("s/runs/a", "x/hop")
  before = tree("s")
  expect removal.remove(Store("s"), "x") fails Problem.shares_folder("x", "a")
  expect tree("s") == before
}

test "a run's link counts while either the catalog or the ledger has the run" {
  ingest_and_publish("b")
  before_publish = io.read("s/catalog")
  ingest_and_publish("a")
  after_publish = io.read("s/catalog")
  if each(true, false) {
    io.save("s/catalog", before_publish)
  } else {
    removal.remove(Store("s"), "a")
    io.save("s/catalog", after_publish)
  }

  io.make_folders("s/runs/x")
  io.save("s/runs/x/notes", "")
  put_link("s/runs/a", "x")
  expect removal.remove(Store("s"), "x") fails Problem.shares_folder("x", "a")
  expect ingest_and_publish("x") fails Problem.would_overwrite("x", "a")
}

test "an unpublished run's link keeps its folder from a removal, but not from an ingest" {
  ingest_sample("a")
  io.rename("s/runs/a", "s/runs/x")
  for link in ["a", "second"] { put_link("s/runs/{link}", "x") }
  name: RunName = each("x", "second")
  expect removal.remove(Store("s"), name) fails Problem.shares_folder(name, "a")

  ingest_sample("x")
  removal.remove(Store("s"), name)
}

test "a link blocks nothing if it leads nowhere, or if its damaged run isn't published" {
  ingest_and_publish("x")
  is_published = each(true, false)
  if is_published { ingest_and_publish("a") } else { ingest_sample("a") }
  io.save("s/runs/x/notes", "")
  put_link("s/runs/x/loop", "../a")
  put_link(
    "s/runs/a",
    if is_published { each("x/none", "x/notes", "x/loop", "/s/runs/x") } else { "x" },
  )
  ingest_and_publish("x")
  removal.remove(Store("s"), "x")
  expect io.list_names("s/runs") == ["a"]
}

test "a removal refuses a name that a run came to need while it waited" {
  for name in ["x", "y"] { ingest_and_publish(name) }
  ingest_sample("a")
  io.rename("s/runs/a", "s/runs/moved")
  put_link("s/runs/x/hop", "../moved")
  put_link("s/runs/a", "x/hop")
  _ = tasks.all(
    () => {
      _lock = Store("s").run("x").lock()
      _ = tasks.sleep(2s)
      publish.publish(Store("s"), "a")
    },
    () => {
      _ = tasks.sleep(1s)
      expect removal.remove(Store("s"), "x") fails Problem.shares_folder("x", "a")
    },
  )
}

test "a prune changes nothing if a name in a later batch is needed" {
  for name in ["y", "x", "a"] { ingest_and_publish(name) }
  io.rename("s/runs/a", "s/runs/x/moved")
  put_link("s/runs/a", "x/moved")
  before = tree("s")
  expect removal.prune(Store("s"), 1, 1, _ => {}) fails Problem.shares_folder("x", "a")
  expect tree("s") == before
}

type Neighbor = x | y | z
type Depth = at_name | in_folder | among_chunks
type Spelling = relative | absolute | by_way_of_store | by_way_of(Neighbor)

// A place in runs/ for a's folder or for a link on the way there, and how a link to it is written.
data Place { owner: Neighbor, depth: Depth, spelling: Spelling }
type Places = List<Place> where 1 <= it.size <= 3

fn Place.below_runs(self) -> Text {
  match @depth {
    :at_name => "{@owner.name}"
    :in_folder => "{@owner.name}/moved"
    :among_chunks => "{@owner.name}/chunks/moved"
  }
}

fn Place.target(self, from: Str) -> Path {
  runs = "./" + "../".repeat(from.count("/"))
  system.any_path(match @spelling {
    :relative => "{runs}{@below_runs()}"
    :absolute => "{io.real_path("s/runs")}/{@below_runs()}"
    :by_way_of_store => "{runs}../../s/runs/{@below_runs()}"
    :by_way_of(other) => "{runs}{other.name}/../{@below_runs()}"
  })
}

// Moves a's folder to each place in turn, and leaves a link behind each time.
fn move_a(places: [Place]) {
  var at = "a", used = Set<Neighbor>()
  for place in places {
    if not used.add(place.owner) { continue }
    (from, to) = (system.any_path("s/runs/{at}"), system.any_path("s/runs/{place.below_runs()}"))
    io.remove_tree(to)
    io.rename(from, to)
    put_link(from, place.target(at))
    at = place.below_runs()
  }
}

// The disk itself follows the links here, since this path has no name from data.
fn reaches_a_folder(run: Str) -> Bool {
  (io.stat(system.any_path("s/runs/{run}")) catch _ { none })?.kind == :folder
}

// Returns the first other run that loses its folder when this name is moved aside. A neighbor that
// was replaced by one of the links is still published, so it counts too.
fn run_that_needs(name: RunName) -> RunName? {
  runs: List<RunName> = ["a", "x", "y", "z"]
  others = runs.filter(run => run != name and reaches_a_folder(run))
  io.rename("s/runs/{name}", "aside")
  found: RunName? = others.first_where(run => not reaches_a_folder(run))
  io.rename("aside", "s/runs/{name}")
  found
}

type Command = ingest | remove | prune | dry_run

test "a name is refused just when a published run's link needs it, and then nothing changes" (
  places: Places,
  lost: NeededSpot?,
  neighbor: Neighbor,
  command: Command,
) {
  name: RunName = "{neighbor.name}"
  ingest_and_publish(name)
  for other in ["x", "y", "z", "a", "last"].filter(other => other != name) {
    ingest_and_publish(other)
  }

  if lost is some(spot) { put_in_the_way("a", spot, :nothing) }
  move_a(places)
  io.save("in.grid", Sample { run: name }.file())

  (needy, before) = (run_that_needs(name), tree("s"))
  refusal: Problem? = {
    match command {
      :ingest => _ = ingest.ingest(Store("s"), run_files.open("in.grid"), 2)
      :remove => removal.remove(Store("s"), name)
      :prune => removal.prune(Store("s"), 4, report: _ => {})
      :dry_run => _ = removal.dry_run(Store("s"), 4)
    }

    none
  } catch Problem(problem) {
    problem
  }

  if needy is some(run) and command is :ingest {
    expect refusal == :would_overwrite(name, run) and tree("s") == before
  } else if needy is some(run) {
    expect refusal == :shares_folder(name, run) and tree("s") == before
  } else if command is :ingest and before["runs/{name}"] is :link(_) {
    expect refusal == :linked_folder(name)
  } else {
    expect refusal is none
  }
}

test "a run's link counts even if it was made for another run, whose own link loops" {
  for name in ["x", "y", "a"] { ingest_and_publish(name) }
  move_a([
    Place { owner: :y, depth: :at_name, spelling: :by_way_of(:y) },
    Place { owner: :x, depth: :in_folder, spelling: :relative },
  ])

  expect removal.remove(Store("s"), "x") fails Problem.shares_folder("x", "y")
}
