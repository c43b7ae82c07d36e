// Applies a policy to a store, and reports on each version.
import io
import ./holds { Hold }
import ./policy { Policy, Removal }
import ./report { KeptFor, Mode, Report }
import ./space
import ./store
import ./versions { Version }

pub type Outcome = done | had_failures | still_too_large

type Pruner {
  writer: store.Writer,
  report: Report,
  holds: List<Hold>,
  // The versions that haven't been removed, oldest first, and the space that they take up.
  remaining: List<Version>,
  usage: space.Usage = space.Usage.new(),
  // The fingerprint of the links that `usage` was given for each version.
  measured: Map<Version, u64> = Map(),
  // Why each version is staying, for those where that's been found out.
  kept: Map<Version, KeptFor> = Map(),
  // In a dry run, the links that would have been removed by now.
  spared: space.Freed = space.Freed.new(),
  had_failures: Bool = false,
}

// Says that a line has no bytes because counting or deleting has failed.
spec fn is_written_off(freed: Int) -> Bool {
  freed == 0 and (store.Writer.links_in_trash failed _ or store.Writer.delete failed _)
}

spec fn is_retired(version: Version) -> Bool {
  any store.Writer.retire(_, unused) returned _ { unused.version == version }
}

spec fn is_reported_removed(version: Version) -> Bool {
  any Report.removed(_, removal, _) returned _ { removal.version == version }
}

// A failure with one version is reported, and doesn't stop the work on the others. Otherwise one
// that can't be removed would let the disk fill up.
pub fn prune(store_path: Path, policy: Policy, mode: Mode) -> Outcome {
  claim if mode is :dry_run {
    store.Writer.retire never called
      and store.Writer.delete never called
      and store.Writer.save_history never called
  }

  // Those three are its only ways to change a file. The others take locks and sync.
  claim never uses files except [
    files.read,
    store.Writer.retire,
    store.Writer.delete,
    store.Writer.save_history,
    io.Folder.open_to_edit,
    io.Folder.lock,
    io.Folder.sync,
  ]

  claim never uses store.Writer.retire except [Pruner.apply]

  // A version goes only under the lock with which it was found to be unused.
  claim before store.Writer.retire(_, unused) {
    any store.Writer.use_of(_, _, _) returned :unused(found) { found.is_same_as(unused) }
  }

  // A held version never goes, and nothing does unless the holds were read during this turn.
  claim before store.Writer.holds(_) { store.Writer.open returned _ }
  claim before store.Writer.delete(_, _) { store.Writer.holds returned _ }
  claim before store.Writer.retire(_, unused) {
    any store.Writer.holds(_) returned found {
      every hold in found { hold.version != unused.version }
    }
  }

  // A power cut mustn't make a version current again after it has been removed.
  claim before store.Writer.retire(_, _) { store.Writer.settle returned _ }
  claim before store.Writer.delete(_, _) { store.Writer.settle returned _ }

  // A line has the bytes of what it names, once that has been deleted.
  claim before Report.cleared(_, place, freed) {
    mode is :dry_run or store.is_freed_at(place, freed) or is_written_off(freed)
  }

  claim before Report.removed(_, removal, freed) {
    mode is :dry_run or any store.Writer.retire(_, unused) returned trash {
      unused.version == removal.version
        and (store.is_freed_at(trash.place, freed) or is_written_off(freed))
    }
  }

  // Every version is named, and one that has been moved out is never said to be kept.
  claim if succeeds {
    any store.Writer.list(_) returned listed {
      every version in listed {
        is_reported_removed(version) or Report.kept(version: version) called
      }
    }
  }

  claim before Report.kept(_, version, _, _) { not is_retired(version) }

  // The policy is the user's, goes by the real time, and is asked until it picks nothing.
  claim if succeeds { last Policy.next_removal returned none }
  claim before Policy.next_removal(asked, _, now, _) { asked == policy and Clock.now returned now }

  // There's one report, and its total comes after all the lines that it adds up.
  claim Report.new.calls.size <= 1
  claim before Report.add_freeing(_, _, _) { Report.totals never called }
  claim if succeeds { Report.totals.calls.size == 1 }
  claim never uses Console except [Report.cleared, Report.removed, Report.totals]

  var pruned = take_turn(store_path, policy, mode)
  pruned.report.totals(pruned.used)

  if pruned.had_failures { return :had_failures }
  if policy.is_exceeded_by(pruned.used) { :still_too_large } else { :done }
}

// What's left of a Pruner once its turn is over.
type Pruned { report: Report, used: Int, had_failures: Bool }

fn take_turn(store_path: Path, policy: Policy, mode: Mode) -> Pruned {
  // During the turn, nothing is printed except when a real prune has removed something.
  claim never uses Console except [Report.print]
  claim never uses Log except [Report.print, io.Folder.lock]  // A lock logs a long wait for it.
  claim never uses Report.print except [Report.cleared, Report.removed]
  claim if mode is :dry_run { Report.print never called }
  claim before Report.print(_) { Report.kept never called }

  writer = store.Writer.open(store_path)
  writer.settle()
  remaining = writer.list()
  held = writer.holds()
  var pruner = Pruner { writer, report: Report(mode), holds: held, remaining }

  for trash in pruner.writer.leftovers() { pruner.clear(trash) }

  // Unlike a removal, a prune goes on whatever is wrong with the history, or the disk could fill
  // up.
  var unsaved: store.Unsaved? = none
  if mode is :real {
    unsaved = pruner.writer.record_history(pruner.remaining) catch e {
      pruner.note_failure("{e}")
      none
    }
  }

  pruner.measure()
  pruner.apply(policy, Clock.now())
  if unsaved?.history is some(history) {
    pruner.writer.save_history(history) catch e { pruner.note_failure("{e}") }
  }

  pruner.report_remaining()
  Pruned { used: pruner.usage.total, had_failures: pruner.had_failures, report: take pruner.report }
}

fn Pruner.clear(edit self, trash: store.Trash) {
  links = @writer.links_in_trash(trash) catch e {
    if e.reason is not :denied { return @note_failure("{e}") }

    // If root was killed before it could give a new folder away, that's closed to us, but empty.
    if @report.mode is :real {
      @writer.delete(trash) catch _ { return @note_failure("{e}") }
    }

    return @report.cleared(trash.place, 0)
  }

  freed = if @report.mode is :dry_run {
    @pretend_to_delete(links)
  } else {
    @reclaim_or_report(trash, links)
  }

  @report.cleared(trash.place, freed)
}

// A version that can't be read is left out, which never makes another one go.
fn Pruner.measure(edit self) {
  @usage = space.Usage.new()
  @measured = Map()
  for version in copy @remaining {
    links = @writer.links_in_version(version) catch e {
      @note_failure("{e}")
      continue
    }

    for link in links { @usage.add(link) }
    @measured[version] = space.fingerprint(links)
  }
}

// Takes a version that's no longer among the remaining ones out of `usage`. If it has changed since
// it was measured, as when a reader has deleted a scratch file, `links` aren't what it was counted
// for, so the rest are measured again.
fn Pruner.stop_counting(edit self, version: Version, links: [space.Link]) {
  if @measured.get(version) != space.fingerprint(links) { return @measure() }
  for link in links { @usage.remove(link) }
}

fn Pruner.apply(edit self, policy: Policy, now: Moment) {
  // Only the version that the policy has just chosen is ever removed.
  claim before store.Writer.retire(_, unused) {
    last Policy.next_removal returned some(removal) and removal.version == unused.version
  }

  claim if old @report.mode is :dry_run {
    store.Writer.retire never called and store.Writer.delete never called
  }

  claim every version in old @remaining { @remaining.has(version) or is_reported_removed(version) }
  claim every version in @remaining { not is_retired(version) }

  var candidates = copy @remaining
  while policy.next_removal(candidates, now, @usage.total) is some(removal) {
    invariant every version in old @remaining {
      @remaining.has(version) or is_reported_removed(version)
    }

    invariant every version in @remaining { not is_retired(version) }

    candidates.retain(version => version != removal.version)
    @try_to_remove(removal) catch e {
      @note_failure("{e}")
      @kept[removal.version] = :failure

      // Someone has deleted it by hand, so newer versions mustn't go in its place.
      if e is io.Error { reason: :missing, .. } and @measured.has(removal.version) { @measure() }
    }
  }
}

fn Pruner.try_to_remove(edit self, removal: Removal) {
  version = removal.version
  match @writer.use_of(version, @holds) {
    :unused(_) if @report.mode is :dry_run => @pretend_to_remove(removal)
    :unused(unused) => @finish_removing(removal, @writer.retire(unused))
    :pinned => @kept[version] = KeptFor.of_use(@writer, version, :pinned)
    :current | :held => {}
  }
}

fn Pruner.finish_removing(edit self, removal: Removal, trash: store.Trash) {
  @remaining.retain(version => version != removal.version)

  // The links are counted only now, when nothing can reach the version by its name to add one.
  links = @writer.links_in_trash(trash) catch e {
    @note_failure("{e}")
    @measure()
    return @report.removed(removal, 0)
  }

  @stop_counting(removal.version, links)
  @report.removed(removal, @reclaim_or_report(trash, links))
}

fn Pruner.reclaim_or_report(edit self, trash: store.Trash, links: [space.Link]) -> Int {
  @writer.reclaim(trash, links) catch e {
    @note_failure("{e}")
    0
  }
}

fn Pruner.pretend_to_remove(edit self, removal: Removal) {
  links = @writer.links_in_version(removal.version)
  @remaining.retain(version => version != removal.version)
  @stop_counting(removal.version, links)
  @report.removed(removal, @pretend_to_delete(links))
}

// The link counts on the disk don't go down in a dry run, so one tally has to span the versions.
fn Pruner.pretend_to_delete(edit self, links: [space.Link]) -> Int {
  before = @spared.total
  for link in links { @spared.add(link) }
  @spared.total - before
}

fn Pruner.report_remaining(edit self) {
  claim every version in old @remaining { Report.kept(version: version) called }
  claim before Report.kept(_, version, _, _) { (old @remaining).has(version) }

  for version in copy @remaining {
    reason = @reason_to_keep(version) catch e {
      @note_failure("{e}")
      :failure
    }

    @report.kept(version, reason, holds.labels_of(version, @holds))
  }
}

fn Pruner.reason_to_keep(self, version: Version) -> KeptFor {
  if @kept.get(version) is some(reason) { return reason }
  KeptFor.of_use(@writer, version, @writer.use_of(version, @holds))
}

fn Pruner.note_failure(edit self, message: LogLine) {
  @report.failure(message)
  @had_failures = true
}
