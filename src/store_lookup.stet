// Finds versions without a turn, so a publish or a prune may run between any two calls here.
part of store

// Returns the versions, oldest first.
fn versions_in(top: io.Folder) -> List<Version> {
  named = top.list_names(versions_folder).filter_map(name => versions.parse(name))

  // One that can't be looked at stays listed, so that a prune reports it and goes on.
  listed = named.filter(version => has_version(top, version) catch _ { true })
  listed.sorted_by(version => version.number)
}

// Only a folder is a version: `flock` leaves a file at the name of one that has gone.
fn has_version(top: io.Folder, version: Version) -> Bool {
  top.stat(place_of(version))?.kind == :folder
}

pub data Listing { versions: List<Version>, current: Version?, holds: List<Hold> }

pub fn list(path: Path) -> Listing {
  claim never uses files except [files.read]

  top = io.Folder.open_to_read(path)
  if not top.exists(versions_folder) { fail not_a_store(top) }
  loop {
    current = current_in(top)
    listed = versions_in(top)

    // If another has become current meanwhile, the listing may have neither of them.
    if current_in(top) == current {
      return Listing { versions: listed, current, holds: holds_in(top) }
    }
  }
}

// What someone may ask for. The word is a version's name, its number, `current` or a label.
pub type Wanted = named(Text) | at(Moment)

// Returns a version that was there just now. Unless it's this process's turn, it may go at once.
fn Wanted.find(self, top: io.Folder) -> Version {
  loop {
    version = @look_up(top)
    if has_version(top, version) { return version }

    // If it has just been replaced and pruned, there's another to try.
    if @look_up(top) == version {
      fail if self is :at(_) {
        no_longer_kept(top, version.name())
      } else {
        no_such_version(top, version.name())
      }
    }
  }
}

fn Wanted.look_up(self, top: io.Folder) -> Version {
  claim if succeeds and self is :named(word) { meaning_of(word: word) returned some(result) }
  claim if succeeds and self is :at(time) {
    history.History.current_at(time: time) returned :version(result)
  }

  match self {
    :named(word) => meaning_of(top, word) else fail no_such_version(top, word)
    :at(time) if time > Clock.now() => fail no_such_version(top, "{time}")
    :at(time) => match history_in(top).current_at(time) {
      :version(version) => version
      :unknown => fail no_longer_kept(top, "{time}")
      :too_early => fail no_such_version(top, "{time}")
    }
  }
}

fn meaning_of(top: io.Folder, word: Str) -> Version? {
  claim if succeeds and result is some(version) {
    version.name() == word
      or word.parse_digits(10) == version.number
      or (word == "current" and current_in returned some(version))
      or held_as(label: word) returned some(version)
  }

  if word == "current" { return current_in(top) }
  if holds.is_label(word) { return held_as(top, word) }
  number = word.parse_digits(10) else return versions.parse(word)
  versions_in(top).first_where(version => version.number == number)
}

fn no_such_version(top: io.Folder, asked: Str) -> error.Error {
  error.other("no such version in {top.name}: {asked}")
}

fn no_longer_kept(top: io.Folder, asked: Str) -> error.Error {
  error.other("no longer kept in {top.name}: {asked}")
}
