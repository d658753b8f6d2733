// Works out whether a folder's permissions would survive its being replaced by a new one.
// `output` reads them, since this module may not use files.
//
// The new folder is made with the old one's bits for the group and others, and all of the owner's.
// It gets the rest from the folder above, as any new folder does.

// The kinds of entry in a POSIX access list, as Linux numbers them.
const owner = 0x01
const own_group = 0x04
const mask = 0x10
const others = 0x20
const no_id = 0xffff_ffff

const set_group_id = 0o2000
const special_bits = 0o7000

pub data Entry { kind: Int, id: Int, rights: Int }

// `access` is the folder's access list, and `passed_on` is its default one, which whatever is made
// in it inherits. Each is empty if there's none.
pub data Permissions { mode: Int, group: Int, access: List<Entry>, passed_on: List<Entry> }

pub table Obstacle | message: Str {
  limits_owner     | "doesn't let its owner read, write and enter it, as a new folder would"
  special_bit      | "has a sticky, set-user-ID or set-group-ID bit that a new folder wouldn't"
  own_list         | "doesn't have the access list that a new folder would get in its place"
  other_group      | "has an access list, and isn't of the group that a new folder would get"
  changed          | "had them changed during the build"
}

// Returns none if the new folder would have the same permissions, or would only lose to the umask.
// A change of group in a folder with no list is left to `file_trees`, which refuses a harmful one.
pub fn obstacle(folder: Permissions, above: Permissions, builders_group: Int) -> Obstacle? {
  if folder.mode & 0o700 != 0o700 { return :limits_owner }

  inherited_bits = above.mode & set_group_id
  if folder.mode & special_bits & ~inherited_bits != 0 { return :special_bit }

  if folder.passed_on != above.passed_on { return :own_list }
  list = if folder.access.is_empty() { list_of_mode(folder.mode) } else { folder.access }
  if list != inherited_list(above.passed_on, folder.mode) { return :own_list }

  new_group = if inherited_bits == 0 { builders_group } else { above.group }
  if not folder.access.is_empty() and folder.group != new_group { return :other_group }
  none
}

// The list that a mode stands for.
fn list_of_mode(mode: Int) -> List<Entry> {
  [
    Entry { kind: owner, id: no_id, rights: (mode >> 6) & 7 },
    Entry { kind: own_group, id: no_id, rights: (mode >> 3) & 7 },
    Entry { kind: others, id: no_id, rights: mode & 7 },
  ]
}

// The list of a folder that's made with this mode. Its group's bits limit the mask, if there's one.
fn inherited_list(passed_on: [Entry], mode: Int) -> List<Entry> {
  if passed_on.is_empty() { return list_of_mode(mode) }

  group_class = if passed_on.any(entry => entry.kind == mask) { mask } else { own_group }
  var list = copy passed_on
  for edit entry in list {
    if entry.kind == owner { entry.rights &= mode >> 6 }
    if entry.kind == group_class { entry.rights &= mode >> 3 }
    if entry.kind == others { entry.rights &= mode }
  }

  list
}
