// Finds out what a link depends on, without reading through it.
part of store

const max_links = 40  // Linux takes a longer chain for a loop.

// Follows the run's link a name at a time, and returns each folder and link that it passes in the
// store. Returns none unless it leads to a folder in there. What's outside can't be looked at, so
// that's taken to be plain folders.
fn Store.route_to(self, run: Run) -> List<io.Stat>? {
  var at: Text = io.real_path(@folder).trim_suffix("/")
  home = "{at}/"
  var ahead = names_last_first("runs/{run.name}"), passed = List<io.Stat>()
  while ahead.pop() is some(name) {
    at = if name == ".." { parent_of(at) } else { "{at}/{name}" }
    is_aside = not at.starts_with(home) and not home.starts_with("{at}/")
    if is_aside and name == "runs" and @has_runs_at(at) { at = "{home}runs" }

    below = at.strip_prefix(home) else continue
    step = try @folder.inside(below)
    found = try io.stat_no_follow(step)
    passed.push(found)
    if found.kind == :folder { continue }
    if found.kind != :link or passed.count(each => each.kind == :link) > max_links { return none }

    target = system.decode_file_name(file_details.link_target(step))
    ahead.append(names_last_first(target))
    at = if target.starts_with("/") { "" } else { parent_of(at) }
  }

  if at.starts_with(home) { passed } else { none }
}

fn names_last_first(path: Str) -> List<Text> {
  path.split('/').filter(name => name != "" and name != ".").map(name => "{name}").reversed()
}

fn parent_of(absolute: Str) -> Text { absolute.cut_last('/').0 }

// A link may spell the store's path through another link, and slices that are given that spelling
// follow it. The limits deny this look unless the path leads into the store.
fn Store.has_runs_at(self, absolute: Str) -> Bool {
  unless_dead_end<Bool>(() => io.is_same_file(system.any_path(absolute), @runs_folder())) == true
}

// The link of `run` reaches a folder in or through `name`.
pub data Need { name: RunName, run: RunName }

// Returns the other runs' needs for these names. It reads no run's files, which may be damaged.
fn Store.needs(self, names: [RunName]) -> List<Need> {
  var needs = List<Need>()
  for other in @linked_runs() {
    steps = unless_dead_end(() => @route_to(other)) else continue
    for name in names.filter(name => name != other.name) {
      found = io.stat_no_follow(@run(name).folder) else continue
      if steps.any(step => step.is_same_file(found)) { needs.push(Need { name, run: other.name }) }
    }
  }

  needs
}

pub fn Store.published_need(self, names: [RunName]) -> Need? {
  @needs(names).first_where(need => @is_published(need.run))
}

// A killed command may have left the run in just one of the two files.
fn Store.is_published(self, name: RunName) -> Bool {
  @read_published().find(name) is not none or @read_catalog().find(name) is not none
}

fn Store.linked_runs(self) -> List<Run> {
  run_names_in(@runs_folder()).map(name => @run(name)).filter(run => run.is_link())
}

// Fails if another run is read through one of these names.
pub fn Store.check_not_shared(self, names: [RunName]) {
  if @published_need(names) is some(need) { fail Problem.shares_folder(need.name, need.run) }

  // A run that has its manifest keeps the folder that it's in, even if it isn't published.
  for other in @linked_runs().filter(run => run.can_be_locked()) {
    for name in names.filter(name => name != other.name) {
      is_shared = unless_dead_end<Bool>(() => io.is_within(other.folder, @run(name).folder)) == true
      if is_shared { fail Problem.shares_folder(name, other.name) }
    }
  }
}

// Fails if the run's folder is a link, which could lead to another run's. The runtime already
// refuses a link that leads out of the folder from inside it.
pub fn Store.check_not_linked(self, run: Run) {
  if not run.is_link() { return }

  for need in @needs([run.name]) {
    if @read_catalog().find(need.run) is not none {
      fail Problem.would_overwrite(run.name, need.run)
    }
  }

  fail Problem.linked_folder(run.name)
}
