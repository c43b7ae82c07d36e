// Which versions have ever been current, including those that have been pruned. The numbers alone
// can't tell, since a publish that's killed at its last step leaves a version that never was.
import json { Json }
import ./versions { Number, Version }

// `versions` is in order of number. Any other number below `next` was never current, unless it was
// lost, by being pruned before it was recorded. `after_losses` has the versions that follow those.
pub data History { versions: List<Version>, after_losses: List<Version>, next: Number }

pub History is Json { is_saved = true }

// Brings a store's saved history, if it has one, up to date with its versions, oldest first.
pub fn up_to_date(take saved: History?, listed: [Version], current: Version?) -> History {
  // There's no telling in an older store, or once the link to the current version has been deleted.
  counts_all = saved is none or (current is none and saved?.versions.is_empty() == false)

  var history = saved else History { versions: [], after_losses: [], next: 1 }
  for version in listed {
    if current is some(newest) and newest.number <= version.number { history.add(newest) }
    if counts_all or version.number < (current?.number else 1) { history.add(version) }
  }

  if current is some(newest) { history.add(newest) }
  history
}

// Does nothing if the version's number is already accounted for.
fn History.add(edit self, version: Version) {
  if version.number < @next { return }
  if version.number > @next { @after_losses.push(version) }
  @versions.push(version)
  @next = version.number + 1
}

pub type Answer = version(Version) | unknown | too_early

// Finds the highest-numbered version that has been current, and was published by `time`.
pub fn History.current_at(self, time: Moment) -> Answer {
  for at, version in reverse @versions {
    if version.published <= time { return :version(version) }

    // Lost versions are taken to be no earlier than the one before them, unless the clock is seen
    // to have been set back.
    if @after_losses.has(version) {
      before = @versions.get(at - 1) else return :unknown
      if before.published <= time or before.published > version.published { return :unknown }
    }
  }

  :too_early
}
