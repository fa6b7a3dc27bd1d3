// Changes and inspects files as an operator might, for tests that have a fake disk.
import file_details
import io

// Each of these replaces whatever is there.
pub fn put_link(at: Path, target: Path) {
  io.remove_tree(at)
  file_details.make_symlink(target, at)
  io.sync_parent(at)
}

pub fn put_file(at: Path, contents: [u8]) {
  io.remove_tree(at)
  io.save(at, contents)
}

// The folder has a file in it.
pub fn put_folder(at: Path) {
  io.remove_tree(at)
  io.make_folders(at)
  io.save("{at}/stray", "stray")
}

pub type Found = folder | file(List<u8>) | link(List<u8>) | other

// Returns all that's below a folder, and follows no link.
pub fn tree(folder: Path) -> Map<Text, Found> {
  var found = Map<Text, Found>()
  for entry in io.walk(folder, _ => true) {
    found[entry.name] = match entry.stat.kind {
      :folder => :folder
      :link => :link(file_details.link_target(entry.path))
      :file => :file(io.read(entry.path))
      else => :other
    }
  }

  found
}
