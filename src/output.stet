// Saves the reports as one folder, so that nobody imports a table from one run beside the
// exceptions from another.
import file_details
import file_trees
import io
import system
import ./report_kinds { Kind, Report }

// Returns the name of something in the folder that isn't a report, and that `save` would destroy.
pub fn find_stranger(folder: Path) -> Text? {
  entries = io.list(folder) catch io.Error { reason: :missing, .. } { return none }
  for entry in entries {
    kind = Kind.all.first_where(each => each.file_name() == entry.name) else return entry.name
    if entry.stat.kind is not :file or not may_replace(folder, kind) { return entry.name }
  }

  none
}

// A file of someone's own may have a report's name, so it has to have that report's header too.
fn may_replace(folder: Path, kind: Kind) -> Bool {
  // It's missing if another run has just replaced the folder.
  file = io.open("{folder}/{kind.file_name()}") catch io.Error { reason: :missing, .. } {
    return true
  }

  header = kind.header()
  file.read_exact(0, header.size) is some(start) and start == header.bytes
}

// Linux keeps a folder's own access list, and the one that it passes on, in these attributes.
const access_lists: [Str] = ["system.posix_acl_access", "system.posix_acl_default"]

// Whether the folder has an access list, which `save` would drop.
pub fn has_access_list(folder: Path) -> Bool {
  opened = io.Folder.open_to_read(folder) catch io.Error { reason: :missing, .. } { return false }
  names = file_details.attributes(opened) catch io.Error { reason: :unsupported, .. } { [] }
  names.any(name => access_lists.any(list => name == list.bytes))
}

// Replaces the whole folder in one step.
pub fn save(folder: Path, files: [Report]) {
  options = system.TreeOptions {
    max_total_bytes: Size.largest(),
    mode: 0o666,
    replace_target: true,
  }

  file_trees.save_tree_with(folder, options, (edit tree) => {
    for file in files { tree.add_file(file.name, fill: add => add(file.text)) }
  })
}
