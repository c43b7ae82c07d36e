// Deletes what a prune has picked, or in a dry run pretends to, and reports the bytes freed.
import ./inventory { Inventory }
import ./policy { Removal }
import ./report { Report }
import ./space
import ./store

pub type Disposal {
  writer: read store.Writer,
  // In a dry run, the links that would have been removed by now.
  spared: space.Freed = space.Freed.new(),
}

pub fn Disposal.new(writer: store.Writer) -> Disposal { Disposal { writer } }

// Clears something that an earlier run left.
pub fn Disposal.clear(edit self, trash: store.Trash, edit report: Report) {
  links = @writer.links_in_trash(trash) catch e {
    if e.reason is not :denied { return report.failure("{e}") }

    // If root was killed before it could give a new folder away, that's closed to us, but empty.
    if report.mode is :real {
      @writer.delete(trash) catch _ { return report.failure("{e}") }
    }

    return report.cleared(trash.place, 0)
  }

  freed = match report.mode {
    :real => @reclaim_or_report(trash, links, edit report)
    :dry_run => @pretend_to_reclaim(links)
  }

  report.cleared(trash.place, freed)
}

// Reports on a version that has been moved out, even if its files can't be deleted.
pub fn Disposal.finish_removing(
  self,
  removal: Removal,
  trash: store.Trash,
  edit inventory: Inventory,
  edit report: Report,
) {
  // The links are counted only now, when nothing can reach the version by its name to add one.
  links = @writer.links_in_trash(trash) catch e {
    report.failure("{e}")
    inventory.remove(removal.version, none, @writer, edit report)
    return report.removed(removal, 0)
  }

  inventory.remove(removal.version, links, @writer, edit report)
  freed = @reclaim_or_report(trash, links, edit report)
  report.removed(removal, freed)
}

pub fn Disposal.pretend_to_remove(
  edit self,
  removal: Removal,
  edit inventory: Inventory,
  edit report: Report,
) {
  links = @writer.links_in_version(removal.version)
  inventory.remove(removal.version, links, @writer, edit report)
  report.removed(removal, @pretend_to_reclaim(links))
}

fn Disposal.reclaim_or_report(
  self,
  trash: store.Trash,
  links: [space.Link],
  edit report: Report,
) -> Int {
  @writer.reclaim(trash, links) catch e {
    report.failure("{e}")
    0
  }
}

// The link counts on the disk don't go down in a dry run, so one tally has to span the versions.
fn Disposal.pretend_to_reclaim(edit self, links: [space.Link]) -> Int {
  before = @spared.total
  for link in links { @spared.add(link) }
  @spared.total - before
}
