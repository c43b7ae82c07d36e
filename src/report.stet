// What a prune prints. Each line starts with a word that says what it's about.
import printf
import ./policy
import ./versions { Version }

pub type KeptFor = current | pinned | within_limits | failure

pub fn cleared(place: Str, freed: Int) {
  name = printf.replace_control_chars(place)
  Console.print("cleared {name}: left by an earlier run, freeing {size_text(freed)}")
}

pub fn removed(removal: policy.Removal, freed: Int) {
  reason = match removal.reason {
    :too_old => "too old"
    :over_size => "over the size limit"
  }

  Console.print("removed {removal.version.name()}: {reason}, freeing {size_text(freed)}")
}

pub fn kept(version: Version, kept_for: KeptFor) {
  reason = match kept_for {
    :current => "current"
    :pinned => "pinned"
    :within_limits => "within the limits"
    :failure => "an error got in the way"
  }

  Console.print("kept {version.name()}: {reason}")
}

pub fn totals(freed: Int, used: Int) {
  Console.print("freed {size_text(freed)}, and the kept versions take up {size_text(used)}")
}

fn size_text(bytes: Int) -> Text {
  if bytes < 1024 {
    "{bytes} bytes"
  } else {
    "{bytes} bytes ({printf.format_size(bytes, :binary)})"
  }
}
