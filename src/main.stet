// pinprune publish STORE SOURCE
import cli
import io
import ./publishing

// Publishes versions of a data folder, pins them for readers, and prunes the rest.
type Pinprune =
  | publish(store: cli.File, source: cli.File)  // copy a folder in as the current version

Pinprune is cli.Cli

fn publish(store: Path, source: Path) -> u8 {
  version = publishing.publish(store, source) catch e { return io.report(1, "pinprune: {e}") }
  Console.print("published {version.name()}")
  0
}

fn main() -> u8 {
  command = cli.read<Pinprune>("pinprune") catch e { return cli.report(e) }
  match command {
    :publish(store, source) => publish(store.path(), source.path())
  }
}
