// Saves a history's files as one folder, which replaces the last build's in a single step.
import file_details
import file_trees { TreeWriter }
import io
import system
import unix { FileInfo, Process }
import ./descriptions
import ./history { History }
import ./instruments
import ./permissions { Entry, Obstacle, Permissions }

// This file lists what a build wrote, which is all that the next build may replace.
const manifest_name = ".stationlog-files"
const subfolders: List<Text> = ["stations", "instruments"]

pub data ForeignFile { name: Text }

pub fn save(history: History, folder: Path) {
  // The folder is replaced only if it was found to be ours, and to have permissions that will be
  // kept, after our last file was written.
  claim if succeeds { check_is_ours(folder) returned _ }
  claim if succeeds { check_permissions(folder, _) returned _ }
  claim before TreeWriter.add_file(_, _, _) { not check_is_ours called }
  claim before TreeWriter.add_file(_, _, _) { not check_permissions called }
  claim never uses files except [
    files.read,
    file_trees.save_tree_with,
    TreeWriter.add_file,
    TreeWriter.add_folder,
  ]

  options = system.TreeOptions {
    max_total_bytes: Size.largest(),
    max_entries: Size.largest(),
    mode: 0o666,
    replace_target: true,
  }

  at_start = permissions_if_folder(folder)
  file_trees.save_tree_with(folder, options, tree => {
    // The swap comes only after this closure succeeds, so the checks are of the old folder, and in
    // time to save it.
    claim if succeeds { check_is_ours(folder) returned _ }
    claim if succeeds { check_permissions(folder, _) returned _ }

    names = add_files(edit tree, history)
    tree.add_file(manifest_name, add => add("{names.join("\n")}\n"))

    // Checking in here keeps another build from replacing the folder while it's being listed, and
    // checking last finds a file that someone saved while ours were being written.
    check_is_ours(folder)
    check_permissions(folder, at_start)
  })
}

// Returns the names of the files and folders.
fn add_files(edit tree: TreeWriter, history: History) -> List<Text> {
  var names = subfolders
  for name in names { tree.add_folder(name) }

  add_file(edit tree, edit names, "factors.csv", descriptions.factors_csv(history))
  for code, station in history.catalog.stations {
    contents = descriptions.station_json(station, history.timelines_by_station[code])
    add_file(edit tree, edit names, "stations/{code}.json", contents)
  }

  for serial, record in instruments.records(history) {
    contents = record.text(serial, history.catalog.model_of(serial))
    add_file(edit tree, edit names, "instruments/{serial}.txt", contents)
  }

  names
}

fn add_file(edit tree: TreeWriter, edit names: List<Text>, name: Str, contents: Str) {
  tree.add_file(name, add => add(contents))
  names.push(name)
}

fn check_is_ours(folder: Path) {
  if not io.exists(folder) { return }
  manifest = io.read_text("{folder}/{manifest_name}") catch io.Error { reason: :missing, .. } { "" }
  ours = Set.of(manifest.lines())
  for entry in io.walk(folder, below => ours.has(below)) {
    is_listed = entry.name == manifest_name or ours.has(entry.name)
    is_right_kind = entry.stat.kind == if subfolders.has(entry.name) { :folder } else { :file }
    if not (is_listed and is_right_kind) { fail ForeignFile { name: entry.name } }
  }
}

// The new folder takes its mode from the old one at the start, so a later change would be undone.
fn check_permissions(folder: Path, at_start: Permissions?) {
  if permissions_if_folder(folder) != at_start { fail Obstacle.changed }
  found = at_start else return
  above = read_permissions("{folder}/..")
  if permissions.obstacle(found, above, Process.group()) is some(obstacle) { fail obstacle }
}

fn permissions_if_folder(path: Path) -> Permissions? {
  if file_details.metadata(path, follow: false)?.kind != :folder { return none }
  read_permissions(path)
}

fn read_permissions(path: Path) -> Permissions {
  folder = io.Folder.open_to_read(path)
  details = file_details.metadata_of(folder)
  Permissions {
    mode: details.mode,
    group: details.group,
    access: read_access_list(folder, "system.posix_acl_access"),
    passed_on: read_access_list(folder, "system.posix_acl_default"),
  }
}

fn read_access_list(folder: io.Folder, attribute: Str) -> List<Entry> {
  match FileInfo.get_attribute(folder.handle, attribute) {
    :ok(bytes) => decode_access_list(bytes) else fail folder.error("", :unsupported)
    :failed(:missing | :unsupported) => []
    :failed(reason) => fail folder.error("", reason)
  }
}

// Linux keeps a list as a version, and then eight bytes for each entry.
fn decode_access_list(bytes: [u8]) -> List<Entry>? {
  if bytes.le32(0) != 2 { return none }
  var entries = List<Entry>()
  for chunk in bytes[4..].chunks(8) {
    entries.push(Entry {
      kind: try chunk.le16(0),
      rights: try chunk.le16(2),
      id: try chunk.le32(4),
    })
  }

  entries
}
