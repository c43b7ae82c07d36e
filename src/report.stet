// What a prune prints. Each line starts by saying what was done, and those that name
// a version's readers are indented below it.
import printf
import shlex
import ./holders { Holder }
import ./policy
import ./versions { Version }

// A dry run prints the same lines, apart from how they start.
pub table Mode | cleared: Str  | removed: Str   | kept: Str    | freed: Str {
  real         | "cleared"     | "removed"      | "kept"       | "freed"
  dry_run      | "would clear" | "would remove" | "would keep" | "would free"
}

pub type KeptFor = current(List<Holder>) | pinned(List<Holder>) | within_limits | failure

pub fn cleared(mode: Mode, place: Str, freed: Int) {
  name = printf.replace_control_chars(place)
  Console.print("{mode.cleared} {name}: left by an earlier run, freeing {size_text(freed)}")
}

pub fn removed(mode: Mode, removal: policy.Removal, freed: Int) {
  reason = match removal.reason {
    :too_old => "too old"
    :over_size => "over the size limit"
  }

  Console.print("{mode.removed} {removal.version.name()}: {reason}, freeing {size_text(freed)}")
}

pub fn kept(mode: Mode, version: Version, kept_for: KeptFor) {
  reason = match kept_for {
    :current(_) => "current"
    :pinned(_) => "pinned"
    :within_limits => "within the limits"
    :failure => "an error got in the way"
  }

  Console.print("{mode.kept} {version.name()}: {reason}")
  match kept_for {
    :pinned(holders) if holders.is_empty() =>
      Console.print("  pinned by a process that can't be seen from here")
    :current(holders) | :pinned(holders) => for holder in holders { pinned_by(holder) }
    :within_limits | :failure => {}
  }
}

// Anyone can choose a command line, so it mustn't be able to forge a line of the report.
fn pinned_by(holder: Holder) {
  command = shlex.join(holder.command.map(word => word[..]))
  line = "  pinned by pid {holder.pid} ({holder.user}): {command}"
  Console.print(printf.replace_control_chars(line))
}

pub fn totals(mode: Mode, freed: Int, used: Int) {
  Console.print("{mode.freed} {size_text(freed)}, and the kept versions take up {size_text(used)}")
}

fn size_text(bytes: Int) -> Text {
  if bytes < 1024 {
    "{bytes} bytes"
  } else {
    "{bytes} bytes ({printf.format_size(bytes, :binary)})"
  }
}
