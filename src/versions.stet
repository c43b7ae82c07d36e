// A version's name, such as 000042-20270106T060500Z. It has the version's number and the time at
// which it was published, so one rename makes a version appear with all that's known about it.
import time

pub type Number = Int where it >= 1

// `published` is kept to the second.
pub data Version { number: Number, published: Moment }

pub fn Version.name(self) -> Text {
  stamp = time.Timestamp.of(@published).format_fixed(0)
  "{@number.zero_pad(6)}-{stamp.replace("-", "").replace(":", "")}"
}

pub Version is Shown, FromText {
  fn text(self) -> Text { @name() }
  fn read(text: Str) -> Version? { parse(text) }
}

// Returns none unless `name` is exactly what `Version.name` would write.
pub fn parse(name: Str) -> Version? {
  claim if result is some(version) { version.name() == name }

  (digits, some(stamp)) = name.cut('-') else return none
  if stamp.size != 16 or not stamp.is_ascii() { return none }
  date = "{stamp[..4]}-{stamp[4..6]}-{stamp[6..8]}"
  published = try time.parse("{date}{stamp[8..11]}:{stamp[11..13]}:{stamp[13..]}")
  version = Version { number: try Number.of(try digits.to_int()), published }
  if version.name() == name { version } else { none }
}

// Returns the version to publish after `existing`. The numbers give the order, since the clock can
// be set back.
pub fn next(existing: [Version], now: Moment) -> Version? {
  claim if result is some(new) {
    every version in existing { version.number < new.number }
  }

  claim if result is none {
    any version in existing { version.number == Int.max_value() }
  }

  newest = existing.map(version => Int(version.number)).max() else 0
  Version { number: try newest.checked_add(1), published: Moment.from_seconds(now.seconds()) }
}
