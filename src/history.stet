// Which versions have ever been current, including those that have been pruned. The numbers alone
// can't tell, since a publish that's killed at its last step leaves a version that never was.
import json { Json }
import ./versions { Version }

// `versions` is in order of number. Any other number up to `last_number` was never current, unless
// it was lost, by being pruned before it was saved. `after_losses` has the versions that follow
// those.
pub data History { versions: List<Version>, after_losses: List<Version>, last_number: Int }

pub History is Json { is_saved = true }

// Brings a store's saved history, if it has one, up to date with its versions, oldest first.
pub fn up_to_date(take saved: History?, listed: [Version], current: Version?) -> History {
  claim if saved is none or (saved is some(before) and before.is_sound()) { result.is_sound() }

  // Nothing is forgotten, and a version that's above the current one isn't added.
  claim if saved is some(before) {
    every version in before.versions { result.versions.has(version) }
  }

  claim if saved is some(before) and current is some(newest) {
    every version in result.versions {
      before.versions.has(version) or before.last_number < version.number <= newest.number
    }
  }

  // There's no telling in an older store, or once the link to the current version has been deleted.
  counts_all = saved is none or (current is none and saved?.versions.is_empty() == false)

  spec at_start = saved
  var history = saved else History { versions: [], after_losses: [], last_number: 0 }
  for version in listed {
    invariant if at_start is some(before) and current is some(newest) {
      history.last_number >= before.last_number and every added in history.versions {
        before.versions.has(added) or before.last_number < added.number <= newest.number
      }
    }

    if current is some(newest) and newest.number <= version.number { history.add(newest) }
    if counts_all or version.number < (current?.number else 1) { history.add(version) }
  }

  if current is some(newest) { history.add(newest) }
  history
}

// Does nothing if the version's number is already accounted for.
fn History.add(edit self, version: Version) {
  if version.number <= @last_number { return }
  if version.number - 1 > @last_number { @after_losses.push(version) }
  @versions.push(version)
  @last_number = version.number
}

spec fn is_in_order(listed: [Version]) -> Bool {
  every at in 0..listed.size {
    every before in 0..at { listed[before].number < listed[at].number }
  }
}

spec fn History.is_sound(self) -> Bool {
  is_in_order(@versions) and every version in @versions { version.number <= @last_number }
}

// Checks one that has been read from a file.
pub fn History.is_intact(self) -> Bool {
  claim if result { @is_sound() }

  var highest = 0
  for version in @versions {
    if version.number <= highest { return false }
    highest = version.number
  }

  highest <= @last_number
}

pub type Answer = version(Version) | unknown | too_early

// Finds the highest-numbered version that has been current, and was published by `time`.
pub fn History.current_at(self, time: Moment) -> Answer {
  claim if result is :version(found) { @versions.has(found) and found.published <= time }
  claim if result is :version(found) and is_in_order(@versions) {
    every other in @versions { other.published > time or other.number <= found.number }
  }

  // It only gives up if versions have been lost, or all that it has are later.
  claim if result is :unknown { not @after_losses.is_empty() }
  claim if result is :too_early {
    every version in @versions { version.published > time }
  }

  // Nobody is given a version that a lost one has replaced.
  claim if result is :version(found) and is_in_order(@versions) {
    every at in 1..@versions.size {
      @versions[at - 1] != found or not @after_losses.has(@versions[at])
    }
  }

  for at, version in reverse @versions {
    if version.published <= time { return :version(version) }

    // Lost versions are taken to be no earlier than the one before them, unless the clock is seen
    // to have been set back.
    if @after_losses.has(version) {
      before = @versions.get(at - 1) else return :unknown
      if before.published <= time or before.published > version.published { return :unknown }
    }
  }

  :too_early
}
