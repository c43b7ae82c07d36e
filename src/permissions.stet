// Who may use a file or a folder, and how that's carried over to its published copy.
import system { FsError, OpenFile }
import unix

// `acl` is empty if there's none. Otherwise it has the entries for named users, the owning group
// and named groups. The other three are in `mode`, whose group bits are then the mask on these.
pub data Permissions { user: Id, group: Id, mode: Mode, acl: List<AclEntry> }
pub data AclEntry { tag: u16, rights: u16, id: u32 }

type Id = Int where 0 <= it < 0xffff_ffff
pub type Mode = Int where 0 <= it <= 0o7777

// Linux keeps an ACL in this attribute, as a version number and then entries of eight bytes.
const acl_attribute = "system.posix_acl_access"
const default_acl_attribute = "system.posix_acl_default"
const acl_version: u32 = 2
const no_id: u32 = 0xffff_ffff

const owner_tag: u16 = 1
const named_user_tag: u16 = 2
const owning_group_tag: u16 = 4
const named_group_tag: u16 = 8
const mask_tag: u16 = 16
const others_tag: u16 = 32

table Right | bit: Int {
  read      | 4
  write     | 2
  execute   | 1
}

// How Linux decides for a user who isn't root, and is in these groups.
spec fn Permissions.allows(self, user: Int, groups: [Int], right: Right) -> Bool {
  (as_owner, as_group, as_other) = match right {
    :read => ((@mode & 0o400) != 0, (@mode & 0o040) != 0, (@mode & 0o004) != 0)
    :write => ((@mode & 0o200) != 0, (@mode & 0o020) != 0, (@mode & 0o002) != 0)
    :execute => ((@mode & 0o100) != 0, (@mode & 0o010) != 0, (@mode & 0o001) != 0)
  }

  if user == @user { return as_owner }
  if @acl.is_empty() or (@mode & 0o070) == 0 {
    return if groups.has(@group) { as_group } else { as_other }
  }

  granted = acl_answer(@acl, @group, user, groups, right) else return as_other
  granted and as_group
}

// Returns none if no entry is about this user or these groups.
spec fn acl_answer(
  acl: [AclEntry],
  owning_group: Int,
  user: Int,
  groups: [Int],
  right: Right,
) -> Bool? {
  own = acl.filter(entry => entry.tag == named_user_tag and entry.id == user)
  by_group = acl.filter(entry => {
    (entry.tag == owning_group_tag and groups.has(owning_group))
      or (entry.tag == named_group_tag and groups.has(Int(entry.id)))
  })

  entries = if own.is_empty() { by_group } else { own }
  if entries.is_empty() { return none }
  entries.any(entry => (Int(entry.rights) & right.bit) != 0)
}

// Says that nobody but its owner may write the copy, or read or enter it unless they could before.
spec fn is_as_private(duplicate: Permissions, source: Permissions, is_folder: Bool) -> Bool {
  every user: Int, groups: List<Int> {
    user == duplicate.user
      or (not duplicate.allows(user, groups, :write)
        and (source.allows(user, groups, :read) or not duplicate.allows(user, groups, :read))
        and (source.allows(user, groups, :execute)
          or not is_folder
          or not duplicate.allows(user, groups, :execute)))
  }
}

// Files lose their write and set-id bits, since a version never changes.
pub fn file_mode(source_mode: Int) -> Mode { (source_mode & 0o555) | 0o400 }

// A folder stays writable for its owner, who has to be able to prune it.
fn folder_mode(source_mode: Int) -> Mode { (source_mode & 0o055) | 0o700 }

// Why a copy would let in someone whom its source keeps out.
pub table Leak | message: LogLine {
  lost_group   | "its group matters, and the copy can't be given that group"
  lost_owner   | "it keeps its owner out but not others, and the copy can't"
  lost_mask    | "its ACL's mask only allows writing, so the copy's ACL would be ignored"
}

// Returns the permissions for a copy that belongs to this user and group.
pub fn Permissions.for_copy(self, is_folder: Bool, user: Id, group: Id) -> Permissions {
  claim if succeeds {
    result.user == user and result.group == group and result.acl == @acl
  }

  claim if succeeds { is_as_private(result, self, is_folder) }

  // Nobody loses the right to read it, except perhaps its old owner.
  claim if succeeds {
    every reader: Int, groups: List<Int> {
      reader == @user or result.allows(reader, groups, :read) or not @allows(reader, groups, :read)
    }
  }

  // It's refused for its group only where that matters, and otherwise only for an odd mode.
  spec group_matters = not @acl.is_empty() or (@mode & 0o050) != (@mode & 0o005) * 8
  claim (fails Leak.lost_group) == (group != @group and group_matters)
  claim if fails Leak.lost_owner { (@mode & 0o400) == 0 or (is_folder and (@mode & 0o100) == 0) }
  claim if fails Leak.lost_mask { not @acl.is_empty() and (@mode & 0o070) == 0o020 }

  (for_owner, for_group, for_others) = (@mode >> 6, (@mode >> 3) & 7, @mode & 7)
  has_acl = not @acl.is_empty()
  if group != @group and (has_acl or (for_group & 5) != (for_others & 5)) { fail Leak.lost_group }

  // To the copy, the source's owner is just another user.
  reading = if is_folder { 5 } else { 4 }
  if user != @user and ((for_group | for_others) & ~for_owner & reading) != 0 {
    fail Leak.lost_owner
  }

  // Linux ignores an ACL whose mask is empty, so those that it names get everyone else's rights.
  if has_acl and for_group == 2 and (for_others & 5) != 0 { fail Leak.lost_mask }

  mode = if is_folder { folder_mode(@mode) } else { file_mode(@mode) }

  // The read bits stay, and the mask only becomes empty if it allowed nothing but writing.
  prove (mode & 0o040) == (@mode & 0o040) and (mode & 0o004) == (@mode & 0o004)
  prove ((mode & 0o070) == 0) == ((@mode & 0o070) == 0 or for_group == 2)
  prove if for_group == 2 { (@mode & 0o040) == 0 }
  prove if (for_group & 5) == (for_others & 5) { ((@mode & 0o040) == 0) == ((@mode & 0o004) == 0) }

  Permissions { user, group, mode, acl: @acl }
}

// `groups` has those of the source's groups that it can give to a file.
pub data Publisher { user: Id, groups: List<Int> }

// Only the disk knows what it allows, so each group is tried on `draft`, a new folder.
pub fn find_publisher(draft: OpenFile, source_groups: Set<Int>) -> Publisher {
  var groups = List<Int>()
  for group in source_groups {
    // It may have inherited a group from the store, which would seem to have been given.
    _ = give_group(draft, Process.group())
    if give_group(draft, group).group == group { groups.push(group) }
  }

  Publisher { user: give_group(draft, Process.group()).user, groups }
}

// Says whether the previous version's file has permissions that would do for a copy of `source`.
pub fn Publisher.can_share(self, source: Permissions, previous: Permissions) -> Bool {
  claim if result {
    is_as_private(previous, source, is_folder: false)
      and previous.user == @user
      and previous.acl == source.acl
      and (previous.group == source.group or not @groups.has(source.group))
  }

  group = if @groups.has(source.group) { source.group } else { previous.group }
  wanted = source.for_copy(is_folder: false, user: @user, group: group) catch _ { return false }
  previous == wanted
}

pub fn of(file: OpenFile) -> Permissions {
  details = details_of(file)
  Permissions { user: details.user, group: details.group, mode: details.mode, acl: acl_of(file) }
}

// Gives a new file or folder the permissions for a copy of `original`.
pub fn carry_over(original: OpenFile, duplicate: OpenFile) {
  source = of(original)
  made = give_group(duplicate, source.group)
  wanted = source.for_copy(made.kind is :folder, made.user, made.group)

  // It may have inherited an ACL from the store.
  if acl_of(duplicate) != wanted.acl {
    encoded = encode_acl(wanted)
    if FileControl.set_attribute(duplicate, acl_attribute, encoded) is :failed(reason) {
      fail reason
    }
  }

  if FileControl.chmod_in(duplicate, "", wanted.mode) is :failed(reason) { fail reason }
}

// Gives a new folder the owner and all the permissions of `original`, or else fails.
pub fn copy_exactly(original: OpenFile, duplicate: OpenFile) {
  // The owner comes first, so that what root makes is never left where its owner can't clear it.
  (wanted, made) = (of(original), details_of(duplicate))
  if (made.user, made.group) != (wanted.user, wanted.group) {
    if FileControl.chown_in(duplicate, "", wanted.user, wanted.group) is :failed(reason) {
      fail reason
    }
  }

  for name in [acl_attribute, default_acl_attribute] {
    encoded = encoded_acl(original, name)
    if encoded_acl(duplicate, name) != encoded {
      if FileControl.set_attribute(duplicate, name, encoded) is :failed(reason) { fail reason }
    }
  }

  if FileControl.chmod_in(duplicate, "", wanted.mode) is :failed(reason) { fail reason }

  // Linux drops a set-group-ID bit without an error, if this user isn't in the group.
  if of(duplicate) != wanted { fail FsError.denied }
}

// Returns the file as it is afterwards, with its old group if the system wouldn't allow this one.
fn give_group(file: OpenFile, group: Id) -> unix.Metadata {
  before = details_of(file)
  if before.group == group { return before }
  match FileControl.chown_in(file, "", none, group) {
    :done => details_of(file)
    :failed(:denied | :invalid | :unsupported) => before
    :failed(reason) => fail reason
  }
}

fn details_of(file: OpenFile) -> unix.Metadata {
  match FileInfo.stat_of(file) {
    :ok(details) => details
    :failed(reason) => fail reason
  }
}

pub fn acl_of(file: OpenFile) -> List<AclEntry> {
  decode_acl(encoded_acl(file, acl_attribute)) else fail FsError.invalid
}

// If there's none, returns one that has no entries.
fn encoded_acl(file: OpenFile, attribute: Str) -> List<u8> {
  match FileInfo.get_attribute(file, attribute) {
    :ok(encoded) => encoded
    :failed(:missing | :unsupported) => copy acl_version.le_bytes()[..]
    :failed(reason) => fail reason
  }
}

fn decode_acl(encoded: [u8]) -> List<AclEntry>? {
  if encoded.le32(0) != acl_version { return none }
  var entries = List<AclEntry>()
  for bytes in encoded[4..].chunks(8) {
    entries.push(AclEntry {
      tag: try bytes.le16(0),
      rights: try bytes.le16(2),
      id: try bytes.le32(4),
    })
  }

  // One that has no mask says no more than the mode.
  if not entries.any(entry => entry.tag == mask_tag) { return List<AclEntry>() }
  entries.filter(entry => not [owner_tag, mask_tag, others_tag].has(entry.tag))
}

// Setting an ACL that has no entries removes the one that's there.
fn encode_acl(permissions: Permissions) -> List<u8> {
  var encoded = List<u8>()
  encoded.put_le32(acl_version)
  if permissions.acl.is_empty() { return encoded }

  var entries: List<AclEntry> = [entry_for(owner_tag, permissions.mode >> 6)]
  entries.extend(permissions.acl)
  entries.push(entry_for(mask_tag, permissions.mode >> 3))
  entries.push(entry_for(others_tag, permissions.mode))
  for entry in entries {
    encoded.put_le16(entry.tag)
    encoded.put_le16(entry.rights)
    encoded.put_le32(entry.id)
  }

  encoded
}

fn entry_for(tag: u16, bits: Int) -> AclEntry { AclEntry { tag, rights: u16(bits & 7), id: no_id } }
