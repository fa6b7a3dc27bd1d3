// Deletes a removed run's files, and marks the runs for which that has yet to be done.
part of store

// A mark tells the files that a killed removal left from those of a run that was ingested again. It
// means nothing while its run is published.
fn Store.mark_removing(self, names: [RunName]) {
  claim never uses files except [io.make_folders, io.open_to_write, io.sync]

  io.make_folders(@removing_folder())
  for name in names {
    _ = io.open_to_write(@removing_mark_path(name), durable: false)
  }

  io.sync(@removing_folder())
}

pub fn Store.runs_marked_removing(self) -> List<RunName> { run_names_in(@removing_folder()) }

// A killed command may have cleared a mark that a power loss would bring back.
pub fn Store.sync_removing_marks(self) { io.sync(@removing_folder()) }

pub fn Store.unmark_removing(self, name: RunName) {
  claim never uses files except [files.read, io.remove]
  claim before io.remove(path, _) { path == @removing_mark_path(name) }

  if io.exists(@removing_folder()) { io.remove(@removing_mark_path(name)) }
}

// Deletes the run's folder once no slice holds it, and follows no link. If there was no folder to
// lock, then one that's there now is a later ingest's.
pub fn Run.delete(self, is_locked: Bool) {
  claim never uses files except [
    files.read,
    Run.wait_for_slices,
    io.remove_tree,
    io.remove,
    io.sync_parent,
  ]
  claim before io.remove(path, _) { path == @folder }
  claim before io.remove_tree(path, _) {
    path == @folder and is_locked and Run.wait_for_slices(self) returned _
  }

  claim if succeeds and is_locked { io.remove_tree(@folder, durable: true) returned _ }

  if is_locked {
    _slices = @wait_for_slices()
    io.remove_tree(@folder)
  } else if io.stat_no_follow(@folder) is some(found) and found.kind != :folder {
    io.remove(@folder)
  } else {
    // Whoever deleted it may not have made that durable.
    io.sync_parent(@folder) catch io.Error { reason: :missing, .. } {}
  }
}

// Deletes what's beside the run's manifest and chunks, for good. It follows no link.
pub fn Run.delete_all_but_manifest_and_chunks(self) {
  claim never uses files except [files.read, io.remove_tree, io.sync]

  if @is_link() { return }
  for name in io.list_names(@folder) {
    if name != "manifest" and name != "chunks" {
      io.remove_tree("{@folder}/{name}", durable: false)
    }
  }

  io.sync(@folder)
}

// Removes the run's folders if nothing is in them.
pub fn Run.remove_empty_folders(self) {
  claim never uses files except [io.remove_folder_if_empty]

  _ = io.remove_folder_if_empty(@chunks_folder())
  _ = io.remove_folder_if_empty(@folder)
}
