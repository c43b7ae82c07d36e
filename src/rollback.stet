// Makes an older version current again, as a new one that has folders of its own and shares the
// rest.
import error
import file_details
import io
import unix
import ./permissions
import ./store
import ./versions { Version }

pub fn roll_back(store_path: Path, word: Str) -> Version {
  claim before share_version(older, _) { store.Writer.find(word: word) returned older }

  // As in a publish, the version is listed once it's whole and synced, and only then is current.
  claim before io.Folder.rename_new(_, draft, _, is_durable, _) {
    is_durable
      and share_version returned _
      and after share_version(_, _) returned _ { io.Folder.sync_tree(path: draft) returned _ }
  }

  claim before io.Folder.rename(_, from, to, is_durable, _) {
    is_durable and store.is_ready_to_replace(from, to)
  }

  // It's found during the turn, so no prune can remove it meanwhile.
  writer = store.Writer.open(store_path)
  older = writer.find(word)
  writer.publish(draft => share_version(older, draft))
}

fn share_version(older: Version, draft: store.Draft) {
  original = draft.open_version(older)
  entries = list_version(original)
  copy_permissions(original, draft.folder)
  for entry in entries {
    if entry.is_folder {
      copy_permissions(original.subfolder(entry.name), draft.add_folder(entry.name))
    } else {
      draft.link_from(older, entry.name)
    }
  }

  // Someone may be deleting it by hand.
  if list_version(draft.open_version(older)) != entries {
    fail error.other("{original.name} changed during the rollback")
  }
}

// Enough about a name in a version to share it, and to notice if it goes or is replaced.
data VersionEntry { name: Text, is_folder: Bool, inode: Int }

// Each folder comes before what's in it.
fn list_version(top: io.Folder) -> List<VersionEntry> {
  top.walk(enter: _ => true).map(found => {
    VersionEntry {
      name: found.name,
      is_folder: found.stat.kind is :folder,
      inode: found.stat.inode,
    }
  })
}

fn copy_permissions(original: io.Folder, duplicate: io.Folder) {
  permissions.copy_exactly(original.handle, duplicate.handle) catch reason {
    fail error.other("{original.name} can't keep its owner and permissions: {reason}")
  }

  // If a power cut undid the new owner but kept what's put in it, only root could clear it.
  if file_details.metadata_of(duplicate).user != Process.user() { duplicate.sync() }
}
