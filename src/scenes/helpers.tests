// What the scenes in this folder share. Each has a store named store, and a source named source.
import file_details
import io
import sim
import tasks
import server/scenarios {
  CommandResult, HostProcess, main_host, run_command, start_command, write_file,
}
import ../versions

// ---- Running commands

pub fn refusal(message: Str, exit_code: Int = 1) -> CommandResult {
  CommandResult { exit_code, stderr: "pinprune: {message}\n" }
}

pub fn printed(lines: [Text]) -> CommandResult { CommandResult { stdout: lines.join("\n") + "\n" } }

// Starts a command, and lets it get as far as it can in this time.
pub fn start_and_wait(command: Str, time: Duration) -> HostProcess {
  started = start_command(command)
  _ = tasks.sleep(time)
  started
}

// Gives both files the same contents, so that a report can tell a mix of two versions.
pub fn write_source(contents: Str) {
  for path in ["source/rates", "source/maps/north"] { write_file(path, contents) }
}

// Returns the new version's name.
pub fn publish_source() -> Text {
  result = run_command("publish store source")
  expect result.exit_code == 0 and result.stderr == ""
  copy result.stdout.words().get(1) else panic("the output names the version")
}

pub fn publish_contents(contents: Str) -> Text {
  write_source(contents)
  publish_source()
}

// Publishes a version an hour, with these contents, and returns their names.
pub fn publish_hourly(contents: [Str]) -> List<Text> {
  contents.map(text => {
    _ = tasks.sleep(1h)
    publish_contents(text)
  })
}

// Makes "new" current, and removes every other version that isn't in use.
pub fn replace_and_prune() -> CommandResult {
  _ = publish_contents("new")
  run_command("prune store --max-age 0s")
}

pub fn add_hold(version_and_label: Str) {
  expect run_command("hold store {version_and_label}").exit_code == 0
}

// Returns the new version's name.
pub fn roll_back_to(word: Str) -> Text {
  result = run_command("rollback store {word}")
  expect result.exit_code == 0 and result.stderr == "" and result.stdout.starts_with("published ")
  copy result.stdout.words().get(1) else panic("the output names the version")
}

// Returns what a reader sees, or else why its command didn't run.
pub fn read_with(options: Str) -> Text {
  result = run_command("read {options} store report --quick")
  if result.exit_code == 0 { return result.stdout.trim() }
  expect result.exit_code == 125 and result.stdout == ""
  ["no such version", "no longer kept"].first_where(reason => result.stderr.contains(reason))
    else result.stderr
}

pub fn time_of(name: Str) -> Moment { versions.parse(name)?.published else panic("it's a version") }

pub fn read_at(moment: Moment) -> Text { read_with("--at {moment}") }

// ---- Looking at the disk

pub fn names_in(folder: Path) -> List<Text> {
  main_host().run_function(() => io.list_names(folder))
}

// Returns each file's name, its bytes and who may read it.
pub fn files_in(folder: Path) -> List<(Text, Text, Int)> {
  main_host().run_function(() => {
    top = io.Folder.open_to_read(folder)
    top.walk(enter: _ => true).filter(entry => entry.stat.kind is :file).map(entry => {
      mode = file_details.metadata_of(top.open(entry.name)).mode
      (copy entry.name, top.read_text(entry.name), mode & 0o444)
    })
  })
}

pub fn link_count(path: Path) -> Int? {
  main_host().run_function(() => file_details.metadata(path, false)?.links)
}

// Checks that each version has the files of one `publish_contents`, and returns what a reader sees.
pub fn check_store() -> Text {
  for name in names_in("store/versions") {
    main_host().run_function(() => {
      expect io.read("store/versions/{name}/rates") == io.read("store/versions/{name}/maps/north")
    })
  }

  result = run_command("read store report")
  expect result.exit_code == 0
  result.stdout
}

// ---- Changing the disk by hand

pub fn make_link(folder: Path, name: Str, target: Str) {
  main_host().run_function(() => {
    parent = io.Folder.open_to_edit(folder)
    expect FileControl.any_link_in(target, parent.handle, name) is :done
  })
}

pub fn set_group(path: Path, group: Int, mode: Int) {
  main_host().run_function(() => {
    file_details.chown(path, none, group)
    file_details.chmod(path, mode)
  })
}

// From here on, commands run as a user who has only group 100.
pub fn stop_being_root() {
  main_host().run_function(() => file_details.chown(".", 1000, 100))
  main_host().edit_disk(disk => {
    disk.user = 1000
    disk.group = 100
  })
}

// Returns the times of a store's four versions. The program that wrote it kept no history.
pub fn make_older_store() -> List<Moment> {
  names = publish_hourly(["a", "b", "c", "d"])
  main_host().run_function(() => {
    io.remove("store/history.json")
    io.remove_tree("store/versions/{names[0]}")
  })

  names.map(name => time_of(name))
}

pub type Impostor = file | pipe | link | broken_link

// Puts something that isn't a folder at a version's name. A link leads to the version `real`.
pub fn Impostor.plant(self, name: Str, real: Str) {
  match self {
    :file => write_file("store/versions/{name}", "x")
    :pipe => main_host().run_function(() => file_details.make_pipe("store/versions/{name}", 0o600))
    :link => make_link("store/versions", name, real)
    :broken_link => make_link("store/versions", name, "nowhere")
  }
}

// What a reader, or someone who is making room by hand, might do to a version.
pub type Meddling =
  | add_file
  | remove_file
  | replace_file
  | link_to_current
  | remove_folder
  | remove_all

// Does nothing if the version has already gone.
pub fn Meddling.apply(self, name: Str) {
  folder: Path = "store/versions/{name}"
  main_host().run_function(() => {
    if not io.exists(folder) { return }
    match self {
      :add_file => io.save("{folder}/new", "x".repeat(50_000))
      :remove_file => io.remove("{folder}/rates")
      :replace_file => io.rename("source/rates", "{folder}/rates")
      :link_to_current => file_details.make_hard_link("store/current/rates", "{folder}/new")
      :remove_folder => io.remove_tree("{folder}/maps")
      :remove_all => io.remove_tree(folder)
    }
  })
}

// ---- Races and faults

// Runs the test once for each step, which is a file operation of `work`. That's paused just before
// the step, while `meanwhile` is called with the step's number. Returns both results, where the
// second is none if `work` ended first. It has to take fewer than `step_limit` steps.
pub fn at_each_step<A, B>(
  step_limit: Int,
  work: concurrent fn() -> A,
  meanwhile: concurrent fn(Int) -> B,
) -> (A, B?) {
  step = each(1..=step_limit)
  results = sim.pause_at_file_operation(step, 1m, work, _ => meanwhile(step))
  if step == step_limit { expect results.1 is none }  // So no step was left out.
  results
}

// Starts each command at each step of the other, and returns their exit codes.
pub fn overlap(one: Str, other: Str) -> (Int, Int)? {
  (first, second) = each((one, other), (other, one))
  (result, meanwhile) =
    at_each_step(200, () => run_command(first), _ => start_and_wait(second, 100ms))

  late = try meanwhile
  late_code = late.wait_for_exit(1m) else panic("it gets its turn")
  if first == one { (result.exit_code, late_code) } else { (late_code, result.exit_code) }
}

// Runs the test once for each of the command's calls on the disk, and makes that call fail. There
// can be at most `call_limit`.
pub fn run_failing_each_call(call_limit: Int, command: Str) -> CommandResult {
  call = each(0..=call_limit)
  main_host().edit_disk(disk => { disk.failing_calls = [call] })
  result = run_command(command)
  main_host().edit_disk(disk => {
    if call == call_limit { expect disk.failing_calls != [] }  // So no call was left out.
    disk.failing_calls = []
  })

  result
}

pub fn lose_unsynced_changes() {
  seed = Sim.below(9)
  main_host().edit_disk(disk => disk.restart(seed))
}
