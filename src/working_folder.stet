// The runtime won't move or delete the working folder, or one above it, since a relative path would
// then lead somewhere else. A program can't change its working folder either, except by starting
// again.
import cli
import error
import exec
import io

// If this process may be in a folder below the store's, its command line starts again from the
// store's own folder, with the store's full path, and this doesn't return.
pub fn leave(store: cli.File) {
  real_store = io.real_path(store.path())

  // One that has been deleted, or is very deep, has no path, and so may be anywhere.
  here: Text? = io.real_path(".") catch io.Error { reason: :missing | :denied, .. } { none }
  if here is some(path) and not is_below(path, real_store) { return }

  var words = Env.args().map(word => "{word}")
  at = words[1..].find(store.text()) else panic("the store follows the command's name")
  words[1 + at] = real_store

  options = exec.Start { folder: store.path(), argv0: "pinprune", passes_inherited_fds: true }
  reason = exec.replace(exec.any_program("/proc/self/exe", words), options)
  fail error.other("can't leave {here else "."} ({reason}), so run it from another folder")
}

fn is_below(path: Str, folder: Str) -> Bool {
  path != folder and path.starts_with("{folder.trim_suffix("/")}/")
}
