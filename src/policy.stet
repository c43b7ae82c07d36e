// Decides which version to remove next. It's asked again after each one, because only trying shows
// whether a version is pinned, and how much space its removal saves.
import ./versions { Version }

pub type Age = Duration where it >= 0s, "can't be negative"

// A limit that's none keeps everything. A version or a store that's exactly at its limit is kept.
pub data Policy { max_age: Age? = none, max_size: Size? = none }

pub type Reason = too_old | over_size

pub data Removal { version: Version, reason: Reason }

spec fn is_expired(policy: Policy, version: Version, now: Moment) -> Bool {
  policy.max_age is some(age) and now - version.published > age
}

spec fn is_too_large(policy: Policy, size: Int) -> Bool {
  policy.max_size is some(limit) and size > limit
}

// `candidates` are the versions that may be removable, and `size` is the space that all the store's
// versions take up.
pub fn Policy.next_removal(self, candidates: [Version], now: Moment, size: Int) -> Removal? {
  claim if result is some(removal) { candidates.has(removal.version) }
  claim if result is some(removal) and removal.reason is :too_old {
    is_expired(self, removal.version, now)
  }

  // Nothing goes for its size until all that has expired is gone, and then it's the oldest.
  claim if result is some(removal) and removal.reason is :over_size {
    is_too_large(self, size) and every other in candidates {
      not is_expired(self, other, now) and removal.version.number <= other.number
    }
  }

  // It doesn't stop while a candidate breaks a limit.
  claim if result is none {
    every version in candidates {
      not is_expired(self, version, now) and not is_too_large(self, size)
    }
  }

  // Nobody loses a version by giving no limits, or because the clock has been set back.
  claim if @max_age is none and @max_size is none { result is none }
  claim if result is some(removal) and removal.reason is :too_old {
    removal.version.published < now
  }

  if @max_age is some(age) {
    if candidates.first_where(version => now - version.published > age) is some(version) {
      return Removal { version, reason: :too_old }
    }
  }

  if not @is_exceeded_by(size) { return none }
  Removal { version: try candidates.min_by(version => version.number), reason: :over_size }
}

pub fn Policy.is_exceeded_by(self, size: Int) -> Bool { @max_size is some(limit) and size > limit }
