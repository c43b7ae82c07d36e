// pinprune publish STORE SOURCE [--allow-empty]
// pinprune read [--version VERSION | --at TIME] STORE PROGRAM [ARGUMENT...]
// pinprune prune STORE [--max-age AGE] [--max-size SIZE] [--dry-run]
// pinprune list STORE
// pinprune hold STORE VERSION LABEL
// pinprune release STORE LABEL
// pinprune rollback STORE VERSION
// pinprune remove STORE VERSION
import cli
import io
import settings
import unix
import ./holds { Label }
import ./keeper
import ./policy
import ./pruning
import ./publishing
import ./reading
import ./removing
import ./report
import ./rollback
import ./store
import ./working_folder

// Publishes versions of a data folder, pins them for readers, and prunes the rest.
type Pinprune =
  | publish(store: cli.File, source: cli.File, Publish)  // copy a folder in as the current version
  | read(store: cli.File, command: cli.Rest, Read)  // run a command, with $PINPRUNE_DATA pinned
  | prune(store: cli.File, Prune)  // remove old versions that nobody is reading
  | list(store: cli.File)  // print the versions, oldest first
  | hold(store: cli.File, version: Text, label: Label)  // keep a version until it's released
  | release(store: cli.File, label: Label)  // end a hold
  | rollback(store: cli.File, version: Text)  // add a current version that has an older one's files
  | remove(store: cli.File, version: Text)  // remove one version that isn't current, pinned or held

data Publish {
  allow_empty: Bool,  // publish a source even if it holds nothing but folders
}

data Read {
  version: Text?,  // read this version, given as its name, its number, current or a label
  at: Moment?,     // read the version that was current then, such as 2027-01-06T06:05:00Z
} where version is none or at is none, "--version and --at can't be used together"

data Prune {
  max_age: policy.Age?,  // remove versions published longer ago than this, such as 36h or 7d
  max_size: ByteCount?,  // then remove the oldest until the rest fit in this, such as 20G
  dry_run: Bool,         // only say what would go and what would stay
}

Pinprune is cli.Cli
Publish is cli.Cli
Read is cli.Cli { version as "--version VERSION", at as "--at TIME" }

Prune is cli.Cli {
  max_age as "--max-age AGE", max_size as "--max-size SIZE", dry_run as "-n --dry-run"
}

data ByteCount { bytes: Size }

ByteCount is Shown, FromText {
  misfit = "has to be a size, such as 4096, 500M or 1.5G"

  fn text(self) -> Text { "{@bytes}" }

  fn read(text: Str) -> ByteCount? {
    ByteCount { bytes: try Size.of(try settings.SizeBase.binary.parse_size(text)) }
  }
}

// Says what went wrong, and returns the exit code.
fn complain(exit_code: u8, message: LogLine) -> u8 { io.report(exit_code, "pinprune: {message}") }

fn publish(path: Path, source: Path, options: Publish) -> u8 {
  version = publishing.publish(path, source, options.allow_empty)
  Console.print("published {version.name()}")
  0
}

// The exit code is the command's, so this program's own are the unusual ones that env(1) uses.
fn read(path: Path, words: [Text], options: Read) -> u8 {
  command = if words is ["--", ..] { words[1..] } else { words }
  [program, ..] =
    command else return cli.report(cli.invalid("pinprune", "read needs a command to run"))

  wanted = options.version.map(word => store.Wanted.named(word))
    else options.at.map(time => store.Wanted.at(time))
  reading.run(path, wanted, program, command[1..]) catch e {
    exit_code: u8 = match e {
      reading.CannotRun(cause) => if cause.reason is :missing { 127 } else { 126 }
      else => 125
    }

    complain(exit_code, "{e}")
  }
}

fn prune(path: Path, options: Prune) -> u8 {
  limits = policy.Policy { max_age: options.max_age, max_size: options.max_size?.bytes }
  mode: report.Mode = if options.dry_run { :dry_run } else { :real }
  match pruning.prune(path, limits, mode) {
    :done => 0
    :had_failures => 1
    :still_too_large => complain(3, "the versions that are in use are over the size limit")
  }
}

fn list(path: Path) -> u8 {
  listing = store.list(path)
  for version in listing.versions {
    var words: List<Text> = [version.name()]
    if version == listing.current { words.push("current") }
    for label in holds.labels_of(version, listing.holds) { words.push(label) }
    Console.print(words.join(" "))
  }

  0
}

fn hold(path: Path, word: Str, label: Label) -> u8 {
  version = store.Writer.open(path).hold(word, label)
  Console.print("held {version.name()} as {label}")
  0
}

fn release(path: Path, label: Label) -> u8 {
  store.Writer.open(path).release(label)
  Console.print("released {label}")
  0
}

fn roll_back(path: Path, word: Str) -> u8 {
  version = rollback.roll_back(path, word)
  Console.print("published {version.name()}")
  0
}

fn remove(path: Path, word: Str) -> u8 {
  removed = removing.remove(path, word) catch report.Refusal(refusal) {
    io.print_error("pinprune: {refusal.message()}")
    return 1
  }

  for failure in removed.failures { Log.line("pinprune: {failure}") }
  line = report.removed_by_request(removed.version, removed.freed)
  io.write_stdout("{line}\n") catch e {
    return complain(1, "removed {removed.version.name()}, but can't say so: {e}")
  }

  if removed.failures.is_empty() { 0 } else { 1 }
}

// Returns the exit code, unless the command fails in the ordinary way.
fn run(command: Pinprune) -> u8 {
  // The runtime won't remove a version that has the working folder in it, so the commands that
  // remove versions first get out of the store. That may start this program again.
  if command is :prune(folder, _) | :remove(folder, _) { working_folder.leave(folder) }

  match command {
    :publish(folder, source, options) => publish(folder.path(), source.path(), options)
    :read(folder, words, options) => read(folder.path(), words.texts(), options)
    :prune(folder, options) => prune(folder.path(), options)
    :list(folder) => list(folder.path())
    :hold(folder, version, label) => hold(folder.path(), version, label)
    :release(folder, label) => release(folder.path(), label)
    :rollback(folder, version) => roll_back(folder.path(), version)
    :remove(folder, version) => remove(folder.path(), version)
  }
}

fn main() -> u8 {
  // Each `read` starts this program again under another name, as the keeper of its pin. A keeper
  // goes by that name and not by a command, so that it's no part of the user's command line.
  if Process.program_name() == :ok(keeper.program_name) { return keeper.run() }

  command = cli.read<Pinprune>("pinprune") catch e { return cli.report(e) }
  run(command) catch e { complain(1, "{e}") }
}
