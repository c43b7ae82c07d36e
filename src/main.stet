// pinprune publish STORE SOURCE
// pinprune read STORE PROGRAM [ARGUMENT...]
import cli
import io
import ./publishing
import ./reading

// Publishes versions of a data folder, pins them for readers, and prunes the rest.
type Pinprune =
  | publish(store: cli.File, source: cli.File)  // copy a folder in as the current version
  | read(store: cli.File, command: cli.Rest)    // run a command, with $PINPRUNE_DATA pinned

Pinprune is cli.Cli

fn publish(store: Path, source: Path) -> u8 {
  version = publishing.publish(store, source) catch e { return io.report(1, "pinprune: {e}") }
  Console.print("published {version.name()}")
  0
}

// The exit code is the command's, so this program's own are the unusual ones that env(1) uses.
fn read(store: Path, words: [Text]) -> u8 {
  command = if words is ["--", ..] { words[1..] } else { words }
  [program, ..] =
    command else return cli.report(cli.invalid("pinprune", "read needs a command to run"))

  reading.run(store, program, command[1..]) catch e {
    exit_code: u8 = match e {
      reading.CannotRun(cause) => if cause.reason is :missing { 127 } else { 126 }
      else => 125
    }

    io.report(exit_code, "pinprune: {e}")
  }
}

fn main() -> u8 {
  command = cli.read<Pinprune>("pinprune") catch e { return cli.report(e) }
  match command {
    :publish(store, source) => publish(store.path(), source.path())
    :read(store, words) => read(store.path(), words.texts())
  }
}
