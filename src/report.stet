// What a prune or a removal prints. Each line starts by saying what was done, and those that name
// a version's holds and readers are indented below it.
import printf
import shlex
import ./holders { Holder, Holders }
import ./holds { Label }
import ./policy
import ./store
import ./versions { Version }

// A dry run prints the same lines, apart from how they start.
pub table Mode | cleared: Str  | removed: Str   | kept: Str    | freed: Str {
  real         | "cleared"     | "removed"      | "kept"       | "freed"
  dry_run      | "would clear" | "would remove" | "would keep" | "would free"
}

pub type KeptFor = current(Holders) | pinned(Holders) | held | within_limits | failure

// Says why a version that has this use stays. It looks up the readers, so call it during the turn.
pub fn KeptFor.of_use(writer: store.Writer, version: Version, use: store.Use) -> KeptFor {
  match use {
    :current => :current(writer.holders_of(version, is_pinned: false))
    :pinned => :pinned(writer.holders_of(version, is_pinned: true))
    :held => :held
    :unused(_) => :within_limits
  }
}

type Line = output(Text) | failure(LogLine)

// Printing may wait for a slow reader, which would hold up all who need a turn at the store. So
// lines stay in `unprinted` until there's a real removal to print, or the total.
//
// `amounts` has the bytes that each line so far has said were freed.
pub unique type Report {
  pub readonly mode: Mode,
  pub readonly has_failures: Bool = false,
  unprinted: List<Line> = [],
  freed: Int = 0,
  amounts: ProofOnly<List<Int>> = proof_only([]),
}
  claim @freed == @amounts.sum()

pub fn Report.new(mode: Mode) -> Report {
  claim result.mode == mode and result.amounts.is_empty()

  Report { mode }
}

pub fn Report.cleared(edit self, place: Str, freed: Int) {
  claim @amounts == old @amounts + [freed]

  name = printf.replace_control_chars(place)
  @add_freeing("{@mode.cleared} {name}: left by an earlier run", freed)
}

pub fn Report.removed(edit self, removal: policy.Removal, freed: Int) {
  claim @amounts == old @amounts + [freed]

  reason = match removal.reason {
    :too_old => "too old"
    :over_size => "over the size limit"
  }

  @add_freeing("{@mode.removed} {removal.version.name()}: {reason}", freed)
}

fn Report.add_freeing(edit self, start: Str, freed: Int) {
  claim @amounts == old @amounts + [freed]

  spec lines = old @unprinted + [:output("{start}, freeing {size_text(freed)}")]
  claim if @mode is :dry_run { @unprinted == lines and Console.print never called }
  claim if @mode is :real { @unprinted.is_empty() and is_output_of(lines) }

  @unprinted.push(:output("{start}, freeing {size_text(freed)}"))
  @freed += freed
  @amounts = proof_only(@amounts + [freed])
  if @mode is :real { @print() }
}

pub fn Report.kept(edit self, version: Version, kept_for: KeptFor, labels: [Label]) {
  for line in kept_lines(@mode.kept, version, kept_for, labels) { @unprinted.push(:output(line)) }
}

pub fn Report.failure(edit self, message: LogLine) {
  @unprinted.push(:failure(message))
  @has_failures = true
}

// Says that standard output got just these lines, in order.
spec fn is_output_of(lines: [Line]) -> Bool {
  Console.print.calls.map(call => call.args.t) == texts_of(lines)
}

spec fn texts_of(lines: [Line]) -> [Text] {
  lines.filter_map(line => if line is :output(text) { some(text) } else { none })
}

fn Report.print(edit self) {
  claim @unprinted.is_empty() and is_output_of(old @unprinted)

  for line in replace(edit @unprinted, []) {
    match line {
      :output(text) => Console.print(text)
      :failure(message) => Log.line("pinprune: {message}")
    }
  }
}

// Gives the version's name and the reason, and then a line for each hold and reader.
fn kept_lines(start: Str, version: Version, kept_for: KeptFor, labels: [Label]) -> List<Text> {
  reason = match kept_for {
    :current(_) => "current"
    :pinned(_) => "pinned"
    :held => "held"
    :within_limits => "within the limits"
    :failure => "an error got in the way"
  }

  var lines: List<Text> = ["{start} {version.name()}: {reason}"]
  for label in labels { lines.push("  held as {label}") }
  match kept_for {
    :current(holders) | :pinned(holders) => {
      for holder in holders.named { lines.push(pinned_by(holder)) }
      if holders.has_unseen {
        lines.push("  pinned by a process that can't be seen from here")
      }
    }
    :held | :within_limits | :failure => {}
  }

  lines
}

// Anyone can choose a command line, so it mustn't be able to forge a line of the report.
fn pinned_by(holder: Holder) -> Text {
  command = shlex.join(holder.command.map(word => word[..]))
  printf.replace_control_chars("  pinned by pid {holder.pid} ({holder.user}): {command}")
}

// Prints the lines that are left, and then the total.
pub fn Report.totals(edit self, used: Int) {
  claim Console.print.calls.size == texts_of(old @unprinted).size + 1
  claim last Console.print(line) returned _
    and line.starts_with("{@mode.freed} {size_text(@freed)},")

  @print()
  Console.print(
    "{@mode.freed} {size_text(@freed)}, and the kept versions take up {size_text(used)}"
  )
}

pub fn removed_by_request(version: Version, freed: Int) -> Text {
  "removed {version.name()}: by request, freeing {size_text(freed)}"
}

// Why a version can't be removed by request.
pub data Refusal { version: Version, kept_for: KeptFor, labels: List<Label> }

pub fn Refusal.message(self) -> Text {
  kept_lines("can't remove", @version, @kept_for, @labels).join("\n")
}

fn size_text(bytes: Int) -> Text {
  claim result.starts_with("{bytes} bytes")

  if bytes < 1024 {
    "{bytes} bytes"
  } else {
    "{bytes} bytes ({printf.format_size(bytes, :binary)})"
  }
}
