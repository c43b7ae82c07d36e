// Who may use a file or a folder, and how that's carried over to its published copy.
import system { FsError, OpenFile }
import unix

// `acl` is empty if there's none. Otherwise it has the entries for named users, the owning group
// and named groups. The other three are in `mode`, whose group bits are then the mask on these.
pub data Permissions { user: Id, group: Id, mode: Mode, acl: List<AclEntry> }
pub data AclEntry { tag: u16, rights: u16, id: u32 }

type Id = Int where 0 <= it < 0xffff_ffff
pub type Mode = Int where 0 <= it <= 0o7777

// Linux keeps an ACL in this attribute, as a version number and then entries of eight bytes.
const acl_attribute = "system.posix_acl_access"
const acl_version: u32 = 2
const no_id: u32 = 0xffff_ffff

const owner_tag: u16 = 1
const mask_tag: u16 = 16
const others_tag: u16 = 32

// Files lose their write and set-id bits, since a version never changes.
pub fn file_mode(source_mode: Int) -> Mode { (source_mode & 0o555) | 0o400 }

// A folder stays writable for its owner, who has to be able to prune it.
fn folder_mode(source_mode: Int) -> Mode { (source_mode & 0o055) | 0o700 }

// Why a copy would let in someone whom its source keeps out.
pub table Leak | message: LogLine {
  lost_group   | "its group matters, and the copy can't be given that group"
  lost_owner   | "it keeps its owner out but not others, and the copy can't"
  lost_mask    | "its ACL's mask only allows writing, so the copy's ACL would be ignored"
}

// Returns the permissions for a copy that belongs to this user and group.
pub fn Permissions.for_copy(self, is_folder: Bool, user: Id, group: Id) -> Permissions {
  (for_owner, for_group, for_others) = (@mode >> 6, (@mode >> 3) & 7, @mode & 7)
  has_acl = not @acl.is_empty()
  if group != @group and (has_acl or (for_group & 5) != (for_others & 5)) { fail Leak.lost_group }

  // To the copy, the source's owner is just another user.
  reading = if is_folder { 5 } else { 4 }
  if user != @user and ((for_group | for_others) & ~for_owner & reading) != 0 {
    fail Leak.lost_owner
  }

  // Linux ignores an ACL whose mask is empty, so those that it names get everyone else's rights.
  if has_acl and for_group == 2 and (for_others & 5) != 0 { fail Leak.lost_mask }

  mode = if is_folder { folder_mode(@mode) } else { file_mode(@mode) }
  Permissions { user, group, mode, acl: @acl }
}

// `groups` has those of the source's groups that it can give to a file.
pub data Publisher { user: Id, groups: List<Int> }

// Only the disk knows what it allows, so each group is tried on `draft`, a new folder.
pub fn find_publisher(draft: OpenFile, source_groups: Set<Int>) -> Publisher {
  var groups = List<Int>()
  for group in source_groups {
    // It may have inherited a group from the store, which would seem to have been given.
    _ = give_group(draft, Process.group())
    if give_group(draft, group).group == group { groups.push(group) }
  }

  Publisher { user: give_group(draft, Process.group()).user, groups }
}

// Says whether the previous version's file has permissions that would do for a copy of `source`.
pub fn Publisher.can_share(self, source: Permissions, previous: Permissions) -> Bool {
  group = if @groups.has(source.group) { source.group } else { previous.group }
  wanted = source.for_copy(is_folder: false, user: @user, group: group) catch _ { return false }
  previous == wanted
}

pub fn of(file: OpenFile) -> Permissions {
  details = details_of(file)
  Permissions { user: details.user, group: details.group, mode: details.mode, acl: acl_of(file) }
}

// Gives a new file or folder the permissions for a copy of `original`.
pub fn carry_over(original: OpenFile, duplicate: OpenFile) {
  source = of(original)
  made = give_group(duplicate, source.group)
  wanted = source.for_copy(made.kind is :folder, made.user, made.group)

  // It may have inherited an ACL from the store.
  if acl_of(duplicate) != wanted.acl {
    encoded = encode_acl(wanted)
    if FileControl.set_attribute(duplicate, acl_attribute, encoded) is :failed(reason) {
      fail reason
    }
  }

  if FileControl.chmod_in(duplicate, "", wanted.mode) is :failed(reason) { fail reason }
}

// Returns the file as it is afterwards, with its old group if the system wouldn't allow this one.
fn give_group(file: OpenFile, group: Id) -> unix.Metadata {
  before = details_of(file)
  if before.group == group { return before }
  match FileControl.chown_in(file, "", none, group) {
    :done => details_of(file)
    :failed(:denied | :invalid | :unsupported) => before
    :failed(reason) => fail reason
  }
}

fn details_of(file: OpenFile) -> unix.Metadata {
  match FileInfo.stat_of(file) {
    :ok(details) => details
    :failed(reason) => fail reason
  }
}

pub fn acl_of(file: OpenFile) -> List<AclEntry> {
  match FileInfo.get_attribute(file, acl_attribute) {
    :ok(encoded) => decode_acl(encoded) else fail FsError.invalid
    :failed(:missing | :unsupported) => []
    :failed(reason) => fail reason
  }
}

fn decode_acl(encoded: [u8]) -> List<AclEntry>? {
  if encoded.le32(0) != acl_version { return none }
  var entries = List<AclEntry>()
  for bytes in encoded[4..].chunks(8) {
    entries.push(AclEntry {
      tag: try bytes.le16(0),
      rights: try bytes.le16(2),
      id: try bytes.le32(4),
    })
  }

  // One that has no mask says no more than the mode.
  if not entries.any(entry => entry.tag == mask_tag) { return List<AclEntry>() }
  entries.filter(entry => not [owner_tag, mask_tag, others_tag].has(entry.tag))
}

// Setting an ACL that has no entries removes the one that's there.
fn encode_acl(permissions: Permissions) -> List<u8> {
  var encoded = List<u8>()
  encoded.put_le32(acl_version)
  if permissions.acl.is_empty() { return encoded }

  var entries: List<AclEntry> = [entry_for(owner_tag, permissions.mode >> 6)]
  entries.extend(permissions.acl)
  entries.push(entry_for(mask_tag, permissions.mode >> 3))
  entries.push(entry_for(others_tag, permissions.mode))
  for entry in entries {
    encoded.put_le16(entry.tag)
    encoded.put_le16(entry.rights)
    encoded.put_le32(entry.id)
  }

  encoded
}

fn entry_for(tag: u16, bits: Int) -> AclEntry { AclEntry { tag, rights: u16(bits & 7), id: no_id } }
