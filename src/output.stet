// Saves a history's files as one folder, which replaces the last build's in a single step.
import file_trees { TreeWriter }
import io
import system
import ./descriptions
import ./history { History }
import ./instruments

// This file lists what a build wrote, which is all that the next build may replace.
const manifest_name = ".stationlog-files"

pub data ForeignFile { name: Text }

pub fn save(history: History, folder: Path) {
  options = system.TreeOptions {
    max_total_bytes: Size.largest(),
    max_entries: Size.largest(),
    mode: 0o666,
    replace_target: true,
  }

  file_trees.save_tree_with(folder, options, tree => {
    // Checking in here keeps another build from replacing the folder while it's being listed.
    check_is_ours(folder)
    names = add_files(edit tree, history)
    tree.add_file(manifest_name, add => add("{names.join("\n")}\n"))
  })
}

// Returns the names of the files and folders.
fn add_files(edit tree: TreeWriter, history: History) -> List<Text> {
  var names: List<Text> = ["stations", "instruments"]
  for name in names { tree.add_folder(name) }

  add_file(edit tree, edit names, "factors.csv", descriptions.factors_csv(history))
  for code, station in history.catalog.stations {
    contents = descriptions.station_json(station, history.timelines[code])
    add_file(edit tree, edit names, "stations/{code}.json", contents)
  }

  for serial, record in instruments.records(history) {
    contents = record.text(serial, history.catalog.model_of(serial))
    add_file(edit tree, edit names, "instruments/{serial}.txt", contents)
  }

  names
}

fn add_file(edit tree: TreeWriter, edit names: List<Text>, name: Str, contents: Str) {
  tree.add_file(name, add => add(contents))
  names.push(name)
}

fn check_is_ours(folder: Path) {
  if not io.exists(folder) { return }
  manifest = io.read_text("{folder}/{manifest_name}") catch io.Error { reason: :missing, .. } { "" }
  ours = Set.of(manifest.lines())
  for entry in io.walk(folder, below => ours.has(below)) {
    if entry.name != manifest_name and not ours.has(entry.name) {
      fail ForeignFile { name: entry.name }
    }
  }
}
