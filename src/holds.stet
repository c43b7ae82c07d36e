// A hold keeps a version under a label, with no process running.
import ./versions { Version }

pub type Label = Text
  where is_label(it),
    "has to be 1 to 64 letters, digits, dots, hyphens or underscores, start with a letter, and not be current"

// So a label can't be mistaken for another way to name a version, or lead out of a folder.
pub fn is_label(word: Str) -> Bool {
  1 <= word.size <= 64
    and word[0].is_letter()
    and word.bytes.all(byte => byte.is_letter() or byte.is_digit() or byte is '.' | '-' | '_')
    and word != "current"
}

pub data Hold { label: Label, version: Version }

// Returns the version's labels, in byte order.
pub fn labels_of(version: Version, holds: [Hold]) -> List<Label> {
  holds.filter_map(hold => if hold.version == version { copy hold.label } else { none }).sorted()
}
