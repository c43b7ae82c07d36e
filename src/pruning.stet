// Applies a policy to a store, and reports on each version.
import io
import ./policy { Policy, Removal }
import ./report
import ./space
import ./store
import ./versions { Version }

pub type Outcome = done | had_failures | still_too_large

type Pruner {
  writer: store.Writer,
  mode: report.Mode,
  // The versions that haven't been removed, oldest first, and the space that they take up.
  remaining: List<Version>,
  usage: space.Usage = space.Usage.new(),
  // Why each version is staying, for those where that's been found out.
  kept: Map<Version, report.KeptFor> = Map(),
  freed: Int = 0,
  // In a dry run, the links that would have been removed by now.
  spared: space.Freed = space.Freed.new(),
  had_failures: Bool = false,
}

// A failure with one version is reported, and doesn't stop the work on the others. Otherwise one
// that can't be removed would let the disk fill up.
pub fn prune(store_path: Path, policy: Policy, mode: report.Mode) -> Outcome {
  claim if mode is :dry_run {
    store.Writer.retire never called and store.Writer.delete never called
  }

  // Those two are its only ways to change a file. The others take locks and sync.
  claim never uses files except [
    files.read,
    store.Writer.retire,
    store.Writer.delete,
    io.Folder.open_to_edit,
    io.Folder.lock,
    io.Folder.sync,
  ]

  claim never uses store.Writer.retire except [Pruner.apply]

  writer = store.Writer.open(store_path)
  writer.settle()
  remaining = writer.list()
  var pruner = Pruner { writer, mode, remaining }

  for trash in pruner.writer.leftovers() { pruner.clear(trash) }
  pruner.measure()
  pruner.apply(policy, Clock.now())
  pruner.report_remaining()

  if pruner.had_failures { return :had_failures }
  if policy.is_exceeded_by(pruner.usage.total) { :still_too_large } else { :done }
}

fn Pruner.clear(edit self, trash: store.Trash) {
  links = @writer.links_in_trash(trash) catch e { return @note_failure("{e}") }
  freed = if @mode is :dry_run { @pretend_to_delete(links) } else { @delete(trash, links) }
  report.cleared(@mode, trash.place, freed)
}

// A version that can't be read is left out, which never makes another one go.
fn Pruner.measure(edit self) {
  @usage = space.Usage.new()
  for version in copy @remaining {
    links = @writer.links_in_version(version) catch e {
      @note_failure("{e}")
      continue
    }

    for link in links { @usage.add(link) }
  }
}

fn Pruner.apply(edit self, policy: Policy, now: Moment) {
  // Only the version that the policy has just chosen is ever removed.
  claim before store.Writer.retire(_, unused) {
    last Policy.next_removal returned some(removal) and removal.version == unused.version
  }

  claim if old @mode is :dry_run {
    store.Writer.retire never called and store.Writer.delete never called
  }

  var candidates = copy @remaining
  while policy.next_removal(candidates, now, @usage.total) is some(removal) {
    candidates.retain(version => version != removal.version)
    @try_to_remove(removal) catch e {
      @note_failure("{e}")
      @kept[removal.version] = :failure
    }
  }
}

fn Pruner.try_to_remove(edit self, removal: Removal) {
  version = removal.version
  match @writer.use_of(version) {
    :unused(_) if @mode is :dry_run => @pretend_to_remove(removal)
    :unused(unused) => @finish_removing(removal, @writer.retire(unused))
    :pinned => @kept[version] = :pinned(@writer.holders_of(version, is_pinned: true))
    :current => {}
  }
}

fn Pruner.finish_removing(edit self, removal: Removal, trash: store.Trash) {
  @remaining.retain(version => version != removal.version)

  // The links are counted only now, when nothing can reach the version by its name to add one.
  links = @writer.links_in_trash(trash) catch e {
    @note_failure("{e}")
    @measure()
    return report.removed(@mode, removal, 0)
  }

  for link in links { @usage.remove(link) }
  report.removed(@mode, removal, @delete(trash, links))
}

// Returns the bytes that were freed. None are counted if any link may be left.
fn Pruner.delete(edit self, trash: store.Trash, links: [space.Link]) -> Int {
  @writer.delete(trash) catch e {
    @note_failure("{e}")
    return 0
  }

  var freed = space.Freed.new()
  for link in links { freed.add(link) }
  @freed += freed.total
  freed.total
}

fn Pruner.pretend_to_remove(edit self, removal: Removal) {
  links = @writer.links_in_version(removal.version)
  @remaining.retain(version => version != removal.version)
  for link in links { @usage.remove(link) }
  report.removed(@mode, removal, @pretend_to_delete(links))
}

// The link counts on the disk don't go down in a dry run, so one tally has to span the versions.
fn Pruner.pretend_to_delete(edit self, links: [space.Link]) -> Int {
  before = @freed
  for link in links { @spared.add(link) }
  @freed = @spared.total
  @freed - before
}

fn Pruner.report_remaining(edit self) {
  for version in copy @remaining {
    reason = @reason_to_keep(version) catch e {
      @note_failure("{e}")
      :failure
    }

    report.kept(@mode, version, reason)
  }

  report.totals(@mode, @freed, @usage.total)
}

fn Pruner.reason_to_keep(self, version: Version) -> report.KeptFor {
  if @kept.get(version) is some(reason) { return reason }
  match @writer.use_of(version) {
    :current => :current(@writer.holders_of(version, is_pinned: false))
    :pinned => :pinned(@writer.holders_of(version, is_pinned: true))
    :unused(_) => :within_limits
  }
}

fn Pruner.note_failure(edit self, message: LogLine) {
  Log.line("pinprune: {message}")
  @had_failures = true
}
