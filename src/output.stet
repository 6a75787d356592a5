// Saves the reports as one folder, so that nobody imports a table from one run beside the
// exceptions from another.
import file_trees
import io
import system
import ./reports { Report }

// Returns the name of something in the folder that isn't a report, and that `save` would destroy.
pub fn find_stranger(folder: Path, files: [Report]) -> Text? {
  entries = io.list(folder) catch io.Error { reason: :missing, .. } { return none }
  stranger = try entries.first_where(entry => {
    entry.stat.kind is not :file or not files.any(file => file.name == entry.name)
  })

  stranger.name
}

// Replaces the whole folder in one step.
pub fn save(folder: Path, files: [Report]) {
  options = system.TreeOptions {
    max_total_bytes: Size.largest(),
    mode: 0o666,
    replace_target: true,
  }

  file_trees.save_tree_with(folder, options, (edit tree) => {
    for file in files { tree.add_file(file.name, fill: add => add(file.text)) }
  })
}
