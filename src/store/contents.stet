// Reads, saves and syncs a run's chunks and its manifest.
part of store

// True if the chunk's file was read, and had the checksum that the manifest lists.
pub spec fn Run.found_intact(self, manifest: Manifest, number: Int) -> Bool {
  0 <= number < manifest.checksums.size and any io.read(path, _) returned bytes {
    path == @chunk_path(number) and checksum(bytes) == manifest.checksums[number]
  }
}

// True if the chunk's file was looked for, and was missing or had another checksum.
pub spec fn Run.found_wanting(self, manifest: Manifest, number: Int) -> Bool {
  (any io.read(path, _) failed problem {
    path == @chunk_path(number) and problem.reason is :missing
  })
    or any io.read(path, _) returned bytes {
      path == @chunk_path(number) and manifest.checksums.get(number) != checksum(bytes)
    }
}

// Returns a chunk's values, or none if its file is missing or isn't what the manifest lists.
pub fn Run.intact_chunk(self, manifest: Manifest, number: Int) -> List<u8>? {
  claim if succeeds {
    if result is none { @found_wanting(manifest, number) } else { @found_intact(manifest, number) }
  }

  chunk = try read_if_there(@chunk_path(number))
  if manifest.matches(number, chunk) { chunk } else { none }
}

pub fn Run.read_chunk(self, manifest: Manifest, number: Int) -> List<u8> {
  claim if succeeds { @found_intact(manifest, number) }
  claim if succeeds {
    0 <= number < manifest.checksums.size and checksum(result) == manifest.checksums[number]
  }

  @intact_chunk(manifest, number) else fail Problem.damaged_chunk(@name, number)
}

// Reads every chunk, and fails at the first that's missing or damaged.
pub fn Run.check_chunks(self, manifest: Manifest) {
  claim if succeeds {
    every number in 0..manifest.checksums.size { Run.read_chunk(self, manifest, number) returned _ }
  }

  for number in 0..manifest.checksums.size { _ = @read_chunk(manifest, number) }
}

// A chunk gets its name only after its bytes are synced. One sync at the end of an ingest would be
// quicker, but if it failed, the lost bytes would still read back and the next ingest would keep
// them.
pub fn Run.save_chunk(self, manifest: Manifest, number: Int, chunk: [u8]) {
  proved require 0 <= number < manifest.checksums.size
  proved require checksum(chunk) == manifest.checksums[number]
  claim never uses files except [io.save]
  claim before io.save(path, bytes, durable) {
    path == @chunk_path(number) and bytes == chunk and durable
  }

  claim if succeeds { io.save returned _ }

  io.save(@chunk_path(number), chunk)
}

// True if the run's manifest file was read, and held this manifest in bytes with this checksum.
pub spec fn Run.has_read(self, manifest: Manifest, fingerprint: u64) -> Bool {
  any io.read(path, _) returned file {
    path == @manifest_path()
      and sealed.unseal(file) is some(contents)
      and checksum(contents) == fingerprint
      and json.means_as_saved(json.unmarked(contents), manifest)
  }
}

// Returns the manifest and its fingerprint, or none if the last ingest didn't finish.
pub fn Run.read_manifest(self) -> (Manifest, u64)? {
  claim if succeeds and result is some((manifest, fingerprint)) {
    @has_read(manifest, fingerprint)
      and manifest.grid.run == @name
      and manifest.checksums.size == manifest.layout().chunk_count()
  }

  file = try read_if_there(@manifest_path())
  contents = sealed.unseal(file) else fail Problem.damaged_manifest(@name)
  manifest = json.decode_saved<Manifest>(contents)
  if manifest.grid.run != @name or not manifest.is_complete() {
    fail Problem.damaged_manifest(@name)
  }

  (manifest, checksum(contents))
}

// False if it's missing, damaged or another run's, or if a link to it leads nowhere.
fn Run.has_intact_manifest(self) -> Bool {
  manifest = unless_dead_end(() => @read_manifest() catch e {
    if e is io.Error(problem) { fail problem }
    none
  })

  manifest is not none
}

// Fails unless the run's manifest is the one that was published.
pub fn Run.published_manifest(self, entry: Entry) -> Manifest {
  claim if succeeds {
    @has_read(result, entry.fingerprint) and result.grid.run == @name
  }

  (manifest, fingerprint) = @read_manifest() else fail Problem.damaged_manifest(@name)
  if fingerprint != entry.fingerprint { fail Problem.damaged_manifest(@name) }
  manifest
}

pub fn Run.save_manifest(self, manifest: Manifest) {
  claim never uses files except [io.save]
  claim before io.save(path, file, durable) {
    path == @manifest_path()
      and durable
      and sealed.unseal(file) is some(contents)
      and json.spells(contents, manifest)
      and checksum(contents) == manifest.fingerprint()
  }

  claim if succeeds { io.save returned _ }

  io.save(@manifest_path(), sealed.seal(json.encode(manifest)))
}

pub fn Run.remove_manifest(self) {
  claim never uses files except [io.remove_tree]
  claim before io.remove_tree(path, durable) { path == @manifest_path() and durable }

  io.remove_tree(@manifest_path())
}

// True if the manifest that was published was read, and so was each of its chunks.
pub spec fn Run.found_whole(self, entry: Entry) -> Bool {
  any Run.published_manifest(run, asked) returned manifest {
    run == self and asked == entry and every number in 0..manifest.checksums.size {
      Run.read_chunk(self, manifest, number) returned _
    }
  }
}

// Reads the whole run. A file that can't be read counts as damage, unless that may pass.
pub fn Run.is_whole(self, entry: Entry) -> Bool {
  claim if succeeds and result { @found_whole(entry) }

  {
    @check_chunks(@published_manifest(entry))
    true
  } catch e {
    if e is io.Error(problem) and problem.reason.is_transient() { fail problem }
    false
  }
}

// Makes the names of the run's files durable. An ingest may have been killed just before it did
// that for one of them.
pub fn Run.sync_names(self) {
  claim never uses files except [io.sync]
  claim if succeeds {
    io.sync(@chunks_folder()) returned _ and io.sync(@folder) returned _
  }

  io.sync(@chunks_folder())
  io.sync(@folder)
}

// True if all that's in the run's folder was synced, and so was each name on the way to it.
pub spec fn Store.has_synced(self, run: Run) -> Bool {
  io.sync_tree(run.folder) returned _
    and io.sync_parent(run.folder) returned _
    and io.sync_parent(@runs_folder()) returned _
    and io.sync_parent(@folder) returned _
}

// Makes the whole run durable. Its files may have been copied in by a program that doesn't sync.
pub fn Store.sync_run(self, run: Run) {
  claim never uses files except [io.sync_tree, io.sync_parent]
  claim if succeeds { @has_synced(run) }

  io.sync_tree(run.folder)
  io.sync_parent(run.folder)
  io.sync_parent(@runs_folder())
  io.sync_parent(@folder)
}
