// Clears what's in an ingest's way, and the *strays*, which are what's in chunks/ but isn't one of
// the run's chunks.
part of store

// It first removes whatever has that name and can't serve as the folder.
pub fn Run.make_chunks_folder(self) {
  claim never uses files except [files.read, io.remove, io.make_folders]
  claim before io.remove(path, _) { path == @chunks_folder() }
  claim if succeeds { is_made(@chunks_folder()) }

  folder = @chunks_folder()
  if io.exists(folder) and (@leads_to(folder) != :folder or io.is_same_file(folder, @folder)) {
    io.remove(folder)
  }

  io.make_folders(folder)
}

// Clears whatever would stop the manifest or one of its chunks from being read or saved.
pub fn Run.make_way(self, manifest: Manifest) {
  claim never uses files except [files.read, Run.make_plain]

  @make_plain(@manifest_path())
  for entry in io.list(@chunks_folder()) {
    number = chunk_named(manifest, entry.name) else continue
    if entry.stat.kind == :link and @links_to_twin(manifest, number) { continue }
    if entry.stat.kind != :file { @make_plain(@chunk_path(number)) }
  }
}

fn chunk_named(manifest: Manifest, name: Str) -> Int? {
  number = try name.parse_digits(10)
  if number < manifest.checksums.size and name == "{number}" { Int(number) } else { none }
}

// True if the chunk's link names an intact chunk with the same values. An ingest may change or
// delete whatever any other link leads to.
fn Run.links_to_twin(self, manifest: Manifest, number: Int) -> Bool {
  target = file_details.link_target(@chunk_path(number)).utf8_lossy()
  twin = chunk_named(manifest, target) else return false
  manifest.checksums[twin] == manifest.checksums[number]
    and io.stat_no_follow(@chunk_path(twin))?.kind == :file
    and @intact_chunk(manifest, twin) is not none
}

// Leaves a plain file at the path, or nothing. A link to a file is swapped for a copy in one step,
// since slices may be reading through it.
fn Run.make_plain(self, path: Path) {
  claim never uses files except [files.read, io.remove_tree, io.save, io.rename]

  // It never removes or replaces a plain file, other than its own copy.
  claim before io.remove_tree(removed, _) {
    removed == @copy_path() or (removed == path and was_not_plain(path))
  }

  claim before io.save(saved, _, _) { saved == @copy_path() }
  claim before io.rename(from, to, _) {
    from == @copy_path() and to == path and was_not_plain(path)
  }

  found = io.stat_no_follow(path) else return
  if found.kind == :file { return }
  if @leads_to(path) != :file { return io.remove_tree(path) }

  contents = io.read(path)
  io.remove_tree(@copy_path(), durable: false)
  io.save(@copy_path(), contents)
  io.rename(@copy_path(), path)
}

spec fn was_not_plain(path: Path) -> Bool {
  any io.stat_no_follow(seen) returned some(found) { seen == path and found.kind != :file }
}

// Returns what kind of thing the runtime finds at the path, which may be a link.
fn Run.leads_to(self, path: Path) -> system.FileKind? {
  is_link = io.stat_no_follow(path)?.kind == :link
  if is_link and @is_sure_to_be_denied(file_details.link_target(path)) { return none }

  unless_dead_end(() => io.stat(path)?.kind)
}

// The runtime denies a link that leaves its folder, and logs advice on allowing it, which would
// mislead in an ingest that goes on to succeed. So a link isn't tried if its text shows that it
// leaves: it starts by going up, or it's an absolute path without /NAME/, which every path into
// runs/NAME/ has. Any other is left for the runtime to judge.
fn Run.is_sure_to_be_denied(self, target: [u8]) -> Bool {
  target.starts_with("../") or (target.starts_with("/") and not target.contains("/{@name}/"))
}

// A stray may be a killed ingest's temporary file, or one of the last chunks of an earlier and
// larger input.
pub fn Run.clear_strays(self, manifest: Manifest) {
  claim never uses files except [files.read, Run.clear_stray]
  claim before Run.clear_stray(run, name) {
    run == self and every number in 0..manifest.checksums.size { name != "{number}" }
  }

  for name in io.list_names(@chunks_folder()) {
    if chunk_named(manifest, name) is none { @clear_stray(name) }
  }
}

fn Run.clear_stray(self, name: Str) { io.remove_tree("{@chunks_folder()}/{name}", durable: false) }
