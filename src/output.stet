// Saves a history's files as one folder, which replaces the last build's in a single step.
import file_trees { TreeWriter }
import io
import system
import ./descriptions
import ./history { History }
import ./instruments

// This file lists what a build wrote, which is all that the next build may replace.
const manifest_name = ".stationlog-files"
const subfolders: List<Text> = ["stations", "instruments"]

pub data ForeignFile { name: Text }

pub fn save(history: History, folder: Path) {
  // The folder is replaced only if it was found to be ours, after our last file was written.
  claim if succeeds { check_is_ours(folder) returned _ }
  claim before TreeWriter.add_file(_, _, _) { not check_is_ours called }
  claim never uses files except [
    files.read,
    file_trees.save_tree_with,
    TreeWriter.add_file,
    TreeWriter.add_folder,
  ]

  options = system.TreeOptions {
    max_total_bytes: Size.largest(),
    max_entries: Size.largest(),
    mode: 0o666,
    replace_target: true,
  }

  file_trees.save_tree_with(folder, options, tree => {
    // The swap comes only after this closure succeeds, so the check is of the old folder, and in
    // time to save it.
    claim if succeeds { check_is_ours(folder) returned _ }

    names = add_files(edit tree, history)
    tree.add_file(manifest_name, add => add("{names.join("\n")}\n"))

    // Checking in here keeps another build from replacing the folder while it's being listed, and
    // checking last finds a file that someone saved while ours were being written.
    check_is_ours(folder)
  })
}

// Returns the names of the files and folders.
fn add_files(edit tree: TreeWriter, history: History) -> List<Text> {
  var names = subfolders
  for name in names { tree.add_folder(name) }

  add_file(edit tree, edit names, "factors.csv", descriptions.factors_csv(history))
  for code, station in history.catalog.stations {
    contents = descriptions.station_json(station, history.timelines[code])
    add_file(edit tree, edit names, "stations/{code}.json", contents)
  }

  for serial, record in instruments.records(history) {
    contents = record.text(serial, history.catalog.model_of(serial))
    add_file(edit tree, edit names, "instruments/{serial}.txt", contents)
  }

  names
}

fn add_file(edit tree: TreeWriter, edit names: List<Text>, name: Str, contents: Str) {
  tree.add_file(name, add => add(contents))
  names.push(name)
}

fn check_is_ours(folder: Path) {
  if not io.exists(folder) { return }
  manifest = io.read_text("{folder}/{manifest_name}") catch io.Error { reason: :missing, .. } { "" }
  ours = Set.of(manifest.lines())
  for entry in io.walk(folder, below => ours.has(below)) {
    is_listed = entry.name == manifest_name or ours.has(entry.name)
    is_right_kind = entry.stat.kind == if subfolders.has(entry.name) { :folder } else { :file }
    if not (is_listed and is_right_kind) { fail ForeignFile { name: entry.name } }
  }
}
