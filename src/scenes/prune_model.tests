// Compares a prune with a simple model, which is written from the spec alone.
import exec
import file_details
import tasks
import server/scenarios { CommandResult, main_host, run_command, start_command, write_file }
import ../main { with_tool }
import ./helpers { add_hold, names_in, publish_source }

// What may happen in the hour before a prune. Files come in two sizes, and are often unchanged.
type Content = short | long

fn Content.bytes(self) -> Int {
  if self is :short { 512 } else { 20480 }
}

type Event = publish(rates: Content, north: Content) | pin | back_up_rates | hold | release

// A version as the spec sees it: two folders and two files, each with a number for its identity.
data ModelFile { id: Int, bytes: Int }

data ModelVersion {
  name: Text,
  hour: Int,
  files: List<ModelFile>,
  is_pinned: Bool = false,
  labels: List<Text> = [],
}

fn ModelVersion.is_wanted(self) -> Bool { @is_pinned or not @labels.is_empty() }

data Model { versions: List<ModelVersion> = [], backed_up: List<ModelFile> = [], hour: Int = 0 }

fn Model.publish(edit self, contents: [Content]) {
  write_file("source/rates", "x".repeat(contents[0].bytes()))
  write_file("source/maps/north", "x".repeat(contents[1].bytes()))
  var files = List<ModelFile>()
  for at, content in contents {
    new = ModelFile { id: @versions.size * 2 + at, bytes: content.bytes() }
    previous = @versions.last()?.files[at] else new
    files.push(if previous.bytes == new.bytes { previous } else { new })
  }

  @versions.push(ModelVersion { name: publish_source(), hour: @hour, files })
}

fn Model.play(edit self, event: Event) {
  newest = @versions.size - 1
  match event {
    :publish(rates, north) => @publish([rates, north])
    :pin => {
      _ = start_command("read store stuck")
      @versions[newest].is_pinned = true
    }
    :back_up_rates => {
      main_host()
        .run_function(() => file_details.make_hard_link("store/current/rates", "backup{@hour}"))
      @backed_up.push(@versions[newest].files[0])
    }
    :hold => {
      add_hold("current hour{@hour}")
      @versions[newest].labels.push("hour{@hour}")
    }
    :release => for edit version in @versions {
      label = version.labels.pop() else continue
      expect run_command("release store {label}").exit_code == 0
      break
    }
  }

  _ = tasks.sleep(1h)
  @hour += 1
}

fn space_of(versions: [ModelVersion], also: [ModelFile] = []) -> Int {
  files = Set.of(versions.flat_map(version => version.files) + also)
  versions.size * 8192 + files.keys().sum(file => file.bytes)
}

// Returns the versions that a prune leaves.
fn Model.pruned(self, max_hours: Int, max_size: Int) -> List<ModelVersion> {
  current = @versions[@versions.size - 1].name
  var left = @versions.filter(version => {
    version.is_wanted() or version.name == current or @hour - version.hour <= max_hours
  })

  for oldest in @versions {
    if space_of(left) > max_size and not oldest.is_wanted() and oldest.name != current {
      left.retain(version => version.name != oldest.name)
    }
  }

  left
}

// Returns how the report's line on a version starts.
fn Model.line_start(self, version: ModelVersion, left: [ModelVersion], max_hours: Int) -> Text {
  if not left.has(version) {
    reason = if @hour - version.hour > max_hours { "too old" } else { "over the size limit" }
    return "removed {version.name}: {reason},"
  }

  held = version.labels.sorted().map(label => "  held as {label}\n").join("")
  if version == @versions.last() { return "kept {version.name}: current\n{held}" }
  if version.is_pinned { return "kept {version.name}: pinned\n{held}" }
  "kept {version.name}: {if held == "" { "within the limits" } else { "held" }}\n{held}"
}

type Events = List<Event> where it.size <= 12
type Hours = Int where 0 <= it <= 13
type Kibibytes = Int where 0 <= it <= 200

test "a prune and its dry run match a simple model" (events: Events, hours: Hours, limit: Kibibytes)
    with scenarios {
  with_tool(() => {
    Exec.register("stuck", exec.Script { steps: [:sleep(100h)] })
    var model = Model {}
    model.play(:publish(:long, :long))
    for event in events { model.play(event) }

    command = "prune store --max-age {hours}h30m --max-size {limit}K"
    preview = run_command("{command} --dry-run")
    expect names_in("store/versions") == model.versions.map(version => version.name)

    result = run_command(command)
    left = model.pruned(hours, limit * 1024)
    expect names_in("store/versions") == left.map(version => version.name)
    expect result.exit_code == if space_of(left) > limit * 1024 { 3 } else { 0 }

    for version in model.versions {
      expect result.stdout.count(version.name) == 1
      expect result.stdout.contains(model.line_start(version, left, hours))
    }

    expect result.stdout.count("held as") == left.sum(version => version.labels.size)
    freed = space_of(model.versions, model.backed_up) - space_of(left, model.backed_up)
    expect result.stdout.contains("\nfreed {freed} bytes")
    expect result.stdout.contains("take up {space_of(left)} bytes")

    as_if_done = preview.stdout
      .replace("would remove", "removed")
      .replace("would keep", "kept")
      .replace("would free", "freed")
    expect CommandResult { ..preview, stdout: as_if_done } == result
  })
}
