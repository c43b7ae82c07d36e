// The versions that a prune hasn't removed, and the space that they take up.
import ./report { Report }
import ./space
import ./store
import ./versions { Version }

pub type Inventory {
  pub readonly remaining: List<Version>,  // oldest first
  usage: space.Usage = space.Usage.new(),
  // The fingerprint of the links that `usage` was given for each version.
  measured: Map<Version, u64> = Map(),
}

// The versions count for nothing until they're measured.
pub fn Inventory.new(take listed: List<Version>) -> Inventory { Inventory { remaining: listed } }

pub fn Inventory.size(self) -> Int { @usage.total }

pub fn Inventory.is_measured(self, version: Version) -> Bool { @measured.has(version) }

// A version that can't be read is left out, which never makes another one go.
pub fn Inventory.measure(edit self, writer: store.Writer, edit report: Report) {
  @usage = space.Usage.new()
  @measured = Map()
  for version in @remaining {
    links = writer.links_in_version(version) catch e {
      report.failure("{e}")
      continue
    }

    for link in links { @usage.add(link) }
    @measured[version] = space.fingerprint(links)
  }
}

// Takes out a version that has gone, given the links that it had then, if those could be found. If
// it has changed since it was measured, as when a reader has deleted a scratch file, they aren't
// what it was counted for, so the rest are measured again.
pub fn Inventory.remove(
  edit self,
  version: Version,
  links: [space.Link]?,
  writer: store.Writer,
  edit report: Report,
) {
  @remaining.retain(other => other != version)
  if links is some(found) and @measured.get(version) == space.fingerprint(found) {
    for link in found { @usage.remove(link) }
  } else {
    @measure(writer, edit report)
  }
}
