// Finds out whether a run that's read through a link needs another name in runs/.
part of store

const max_links = 40  // Linux takes a longer chain for a loop.

// The link of `run` reaches a folder in or through `name`.
pub data Need { name: RunName, run: RunName }

// Whose needs count. Each case takes in more runs than the one before.
pub type Dependents =
  // The runs in the catalog. This is for an ingest that's refused either way, and only picks its
  // words. So it doesn't read the ledger, whose damage would hide that refusal.
  | listed
  // The runs in the catalog or the ledger, even damaged ones. This is for any other ingest, which
  // may replace a run that isn't published.
  | published
  // Those, and any other whose manifest is intact. This is for a removal, which takes away no run
  // but the one that's named.
  | published_or_intact

// Returns the first need that another run has for one of these names.
pub fn Store.first_need(self, names: [RunName], among: Dependents) -> Need? {
  needs = @needs_on_routes(names)
  match among {
    :listed => needs.first_where(need => @is_listed(need.run))
    :published => needs.first_where(need => @is_published(need.run))
    :published_or_intact =>
      needs.first_where(need => @is_published(need.run)) else @first_need_for_folder(names)
  }
}

// Fails if removing one of these names would harm another run.
pub fn Store.check_not_shared(self, names: [RunName]) {
  need = @first_need(names, :published_or_intact) else return
  fail Problem.shares_folder(need.name, need.run)
}

// Fails if the run's folder is a link, which could lead to another run's. The runtime already
// refuses a link that leads out of the folder from inside it.
pub fn Store.check_not_linked(self, run: Run) {
  if not run.is_link() { return }

  need = @first_need([run.name], :listed) else fail Problem.linked_folder(run.name)
  fail Problem.would_overwrite(run.name, need.run)
}

fn Store.is_listed(self, name: RunName) -> Bool { @read_catalog().find(name) is not none }

// A killed command may have left the run in just one of the two files.
fn Store.is_published(self, name: RunName) -> Bool {
  @read_published().find(name) is not none or @is_listed(name)
}

fn Store.linked_runs(self) -> List<Run> {
  run_names_in(@runs_folder()).map(name => @run(name)).filter(run => run.is_link())
}

// A run needs each name that its link passes. This reads no run's files, which may be damaged.
fn Store.needs_on_routes(self, names: [RunName]) -> List<Need> {
  var needs = List<Need>()
  for other in @linked_runs() {
    steps = unless_dead_end(() => @route_to(other)) else continue
    for name in names.filter(name => name != other.name) {
      found = io.stat_no_follow(@run(name).folder) else continue
      if steps.any(step => step.is_same_file(found)) { needs.push(Need { name, run: other.name }) }
    }
  }

  needs
}

// A run with an intact manifest needs each name that leads to its folder, or to one above that.
// This goes by where a link ends, and not by its route, so it also finds a second link to the
// folder.
fn Store.first_need_for_folder(self, names: [RunName]) -> Need? {
  for other in @linked_runs().filter(run => run.has_intact_manifest()) {
    for name in names.filter(name => name != other.name) {
      is_within = unless_dead_end<Bool>(() => io.is_within(other.folder, @run(name).folder))
      if is_within == true { return Need { name, run: other.name } }
    }
  }

  none
}

// Follows the run's link a name at a time, and returns each folder and link that it passes in the
// store. Returns none unless it leads to a folder in there. What's outside can't be looked at, so
// that's taken to be plain folders.
fn Store.route_to(self, run: Run) -> List<io.Stat>? {
  var at: Text = io.real_path(@folder).trim_suffix("/")
  home = "{at}/"
  var ahead = names_last_first("runs/{run.name}"), passed = List<io.Stat>()
  while ahead.pop() is some(name) {
    at = if name == ".." { parent_of(at) } else { "{at}/{name}" }
    is_aside = not at.starts_with(home) and not home.starts_with("{at}/")
    if is_aside and name == "runs" and @has_runs_at(at) { at = "{home}runs" }

    below = at.strip_prefix(home) else continue
    step = try @folder.inside(below)
    found = try io.stat_no_follow(step)
    passed.push(found)
    if found.kind == :folder { continue }
    if found.kind != :link or passed.count(each => each.kind == :link) > max_links { return none }

    target = system.decode_file_name(file_details.link_target(step))
    ahead.append(names_last_first(target))
    at = if target.starts_with("/") { "" } else { parent_of(at) }
  }

  if at.starts_with(home) { passed } else { none }
}

fn names_last_first(path: Str) -> List<Text> {
  path.split('/').filter(name => name != "" and name != ".").map(name => "{name}").reversed()
}

fn parent_of(absolute: Str) -> Text { absolute.cut_last('/').0 }

// A link may spell the store's path through another link, and slices that are given that spelling
// follow it. The limits deny this look unless the path leads into the store.
fn Store.has_runs_at(self, absolute: Str) -> Bool {
  unless_dead_end<Bool>(() => io.is_same_file(system.any_path(absolute), @runs_folder())) == true
}
