// Applies a policy to a store, and reports on each version.
import io
import ./disposal { Disposal }
import ./holds { Hold }
import ./inventory { Inventory }
import ./policy { Policy, Removal }
import ./report { KeptFor, Mode, Report }
import ./store
import ./versions { Version }

pub type Outcome = done | had_failures | still_too_large

// Says that a line has no bytes because counting or deleting has failed.
spec fn is_written_off(freed: Int) -> Bool {
  freed == 0 and (store.Writer.links_in_trash failed _ or store.Writer.delete failed _)
}

spec fn is_retired(version: Version) -> Bool {
  any store.Writer.retire(_, unused) returned _ { unused.version == version }
}

spec fn is_reported_removed(version: Version) -> Bool {
  any Report.removed(_, removal, _) returned _ { removal.version == version }
}

// A failure with one version is reported, and doesn't stop the work on the others. Otherwise one
// that can't be removed would let the disk fill up.
pub fn prune(store_path: Path, policy: Policy, mode: Mode) -> Outcome {
  claim if mode is :dry_run {
    store.Writer.retire never called
      and store.Writer.delete never called
      and store.Writer.save_history never called
  }

  // Those three are its only ways to change a file. The others take locks and sync.
  claim never uses files except [
    files.read,
    store.Writer.retire,
    store.Writer.delete,
    store.Writer.save_history,
    io.Folder.open_to_edit,
    io.Folder.lock,
    io.Folder.sync,
  ]

  claim never uses store.Writer.retire except [Pruner.apply]

  // A version goes only under the lock with which it was found to be unused.
  claim before store.Writer.retire(_, unused) {
    any store.Writer.use_of(_, _, _) returned :unused(found) { found.is_same_as(unused) }
  }

  // A held version never goes, and nothing does unless the holds were read during this turn.
  claim before store.Writer.holds(_) { store.Writer.open returned _ }
  claim before store.Writer.delete(_, _) { store.Writer.holds returned _ }
  claim before store.Writer.retire(_, unused) {
    any store.Writer.holds(_) returned found {
      every hold in found { hold.version != unused.version }
    }
  }

  // A power cut mustn't make a version current again after it has been removed.
  claim before store.Writer.retire(_, _) { store.Writer.settle returned _ }
  claim before store.Writer.delete(_, _) { store.Writer.settle returned _ }

  // A line has the bytes of what it names, once that has been deleted.
  claim before Report.cleared(_, place, freed) {
    mode is :dry_run or store.is_freed_at(place, freed) or is_written_off(freed)
  }

  claim before Report.removed(_, removal, freed) {
    mode is :dry_run or any store.Writer.retire(_, unused) returned trash {
      unused.version == removal.version
        and (store.is_freed_at(trash.place, freed) or is_written_off(freed))
    }
  }

  // Every version is named, and one that has been moved out is never said to be kept.
  claim if succeeds {
    any store.Writer.list(_) returned listed {
      every version in listed {
        is_reported_removed(version) or Report.kept(version: version) called
      }
    }
  }

  claim before Report.kept(_, version, _, _) { not is_retired(version) }

  // The policy is the user's, goes by the real time, and is asked until it picks nothing.
  claim if succeeds { last Policy.next_removal returned none }
  claim before Policy.next_removal(asked, _, now, _) { asked == policy and Clock.now returned now }

  // There's one report, and its total comes after all the lines that it adds up.
  claim Report.new.calls.size <= 1
  claim before Report.add_freeing(_, _, _) { Report.totals never called }
  claim if succeeds { Report.totals.calls.size == 1 }
  claim never uses Console except [Report.cleared, Report.removed, Report.totals]

  var report = Report(mode)
  used = take_turn(store_path, policy, edit report)
  report.totals(used)

  if report.has_failures { return :had_failures }
  if policy.is_exceeded_by(used) { :still_too_large } else { :done }
}

// Returns the space that the kept versions take up.
fn take_turn(store_path: Path, policy: Policy, edit report: Report) -> Int {
  // During the turn, nothing is printed except when a real prune has removed something.
  claim never uses Console except [Report.print]
  claim never uses Log except [Report.print, io.Folder.lock]  // A lock logs a long wait for it.
  claim never uses Report.print except [Report.cleared, Report.removed]
  claim if old report.mode is :dry_run { Report.print never called }
  claim before Report.print(_) { Report.kept never called }

  writer = store.Writer.open(store_path)
  writer.settle()
  var inventory = Inventory(writer.list()), disposal = Disposal(writer)
  held = writer.holds()
  for trash in writer.leftovers() { disposal.clear(trash, edit report) }

  // Unlike a removal, a prune goes on whatever is wrong with the history, or the disk could fill.
  var unsaved: store.Unsaved? = none
  if report.mode is :real {
    unsaved = writer.record_history(inventory.remaining) catch e {
      report.failure("{e}")
      none
    }
  }

  inventory.measure(writer, edit report)
  var pruner = Pruner { writer, holds: held, inventory, disposal }
  pruner.apply(policy, Clock.now(), edit report)
  if unsaved?.history is some(history) {
    writer.save_history(history) catch e { report.failure("{e}") }
  }

  report_kept(pruner, edit report)
  pruner.inventory.size()
}

// Decides which versions go, and says why the others stay.
type Pruner {
  writer: read store.Writer,
  holds: [Hold],
  inventory: Inventory,
  disposal: Disposal,
  // The versions that would have gone but for a pin or a failure, which may be over by the report.
  kept: Map<Version, KeptFor> = Map(),
}

fn Pruner.apply(edit self, policy: Policy, now: Moment, edit report: Report) {
  // Only the version that the policy has just chosen is ever removed.
  claim before store.Writer.retire(_, unused) {
    last Policy.next_removal returned some(removal) and removal.version == unused.version
  }

  claim if old report.mode is :dry_run {
    store.Writer.retire never called and store.Writer.delete never called
  }

  claim every version in old @inventory.remaining {
    @inventory.remaining.has(version) or is_reported_removed(version)
  }

  claim every version in @inventory.remaining { not is_retired(version) }

  var candidates = copy @inventory.remaining
  while policy.next_removal(candidates, now, @inventory.size()) is some(removal) {
    invariant every version in old @inventory.remaining {
      @inventory.remaining.has(version) or is_reported_removed(version)
    }

    invariant every version in @inventory.remaining { not is_retired(version) }

    candidates.retain(version => version != removal.version)
    @try_to_remove(removal, edit report) catch e {
      report.failure("{e}")
      @kept[removal.version] = :failure

      // Someone has deleted it by hand, so newer versions mustn't go in its place.
      if e is io.Error { reason: :missing, .. } and @inventory.is_measured(removal.version) {
        @inventory.measure(@writer, edit report)
      }
    }
  }
}

fn Pruner.try_to_remove(edit self, removal: Removal, edit report: Report) {
  version = removal.version
  match @writer.use_of(version, @holds) {
    :unused(_) if report.mode is :dry_run =>
      @disposal.pretend_to_remove(removal, edit @inventory, edit report)
    :unused(unused) =>
      @disposal.finish_removing(removal, @writer.retire(unused), edit @inventory, edit report)
    :pinned => @kept[version] = KeptFor.of_use(@writer, version, :pinned)
    :current | :held => {}
  }
}

fn Pruner.reason_to_keep(self, version: Version) -> KeptFor {
  if @kept.get(version) is some(reason) { return reason }
  KeptFor.of_use(@writer, version, @writer.use_of(version, @holds))
}

fn report_kept(pruner: Pruner, edit report: Report) {
  claim every version in pruner.inventory.remaining { Report.kept(version: version) called }
  claim before Report.kept(_, version, _, _) { pruner.inventory.remaining.has(version) }

  for version in pruner.inventory.remaining {
    reason = pruner.reason_to_keep(version) catch e {
      report.failure("{e}")
      :failure
    }

    report.kept(version, reason, holds.labels_of(version, pruner.holds))
  }
}
