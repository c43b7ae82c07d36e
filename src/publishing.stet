// Copies a source folder into a store, as its next version.
import error
import file_details
import io
import ./store
import ./versions { Version }

pub fn publish(store_path: Path, source_path: Path) -> Version {
  source = io.Folder.open_to_read(source_path)
  if io.is_within(store_path, source_path) {
    fail error.other("the store can't be inside the folder that's published")
  }

  writer = store.Writer.open_or_create(store_path)
  writer.publish(draft => copy_tree(source, draft))
}

// Files lose their write and set-id bits, since a version never changes.
fn file_mode(source_mode: Int) -> Int { (source_mode & 0o555) | 0o400 }

// A folder stays writable for its owner, who has to be able to prune it.
fn folder_mode(source_mode: Int) -> Int { (source_mode & 0o055) | 0o700 }

fn copy_tree(source: io.Folder, draft: io.Folder) {
  copy_folder_mode(source, draft)

  // The entries are sorted by name, so each folder comes before what's in it.
  for entry in source.walk(enter: _ => true) {
    match entry.stat.kind {
      :folder => {
        draft.make_folders(entry.name, durable: false)
        copy_folder_mode(source.subfolder(entry.name), draft.subfolder(entry.name))
      }
      :file => copy_file(source.open(entry.name), draft, entry.name)
      :link | :pipe | :socket | :char_device | :block_device | :unknown => {
        fail source.error(entry.name, :not_file)
      }
    }
  }
}

fn copy_folder_mode(original: io.Folder, duplicate: io.Folder) {
  file_details.set_metadata(duplicate, mode: folder_mode(file_details.metadata_of(original).mode))
}

fn copy_file(original: io.File, draft: io.Folder, name: Str) {
  details = file_details.metadata_of(original)
  duplicate = draft.create_new(name, replacing: none, mode: 0o600)
  original.read_with(chunk => duplicate.add(chunk))
  file_details.set_metadata(duplicate, mode: file_mode(details.mode), modified: details.modified)
  duplicate.close()
}
