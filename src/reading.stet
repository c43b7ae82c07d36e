// Runs a reader's command while its version is pinned.
import error
import exec
import net
import sockets
import system
import ./keeper { Keeper }
import ./keyboard { Keyboard }
import ./processes
import ./relay
import ./store

// The reason is none if the file is there, but isn't a program.
pub data CannotRun { program: Text, reason: system.FsError? }

pub CannotRun is Shown {
  fn text(self) -> LogLine {
    if @reason is some(reason) {
      "can't run {@program}: {reason}"
    } else {
      "can't run {@program}: it isn't a program"
    }
  }
}

// Returns the command's exit code, as a shell would report it.
pub fn run(store_path: Path, wanted: store.Wanted?, program: Str, arguments: [Text]) -> u8 {
  claim before run_pinned(pin, _, _, _) {
    any store.pin(path, asked) returned won {
      path == store_path
        and asked == wanted
        and won.path == pin.path
        and won.lock.file == pin.lock.file
    }
  }

  // A keeper is given the lock before the command starts, and isn't dismissed until that has ended.
  claim before run_pinned(pin, _, _, _) {
    Keeper.dismiss never called
      and any keeper.start(kept, _) returned _ { kept.lock.file == pin.lock.file }
  }

  claim before Keeper.dismiss(_) { run_pinned returned _ }
  claim after keeper.start(_, _) returned _ { Keeper.dismiss called }
  claim run_pinned.calls.size <= 1

  // No command runs without the pin, and nothing unlocks it.
  claim never uses programs except [run_pinned, keeper.start, Keeper.dismiss]
  claim never uses files except [store.pin, exec.start, exec.start_detached, processes.status_of]

  pin = store.pin(store_path, wanted)
  pin_keeper = keeper.start(pin, [Text(program)] + arguments)
  outcome = run_pinned(pin, pin_keeper, program, arguments)
  pin_keeper.dismiss()

  match outcome {
    :ended(exit_code) => exit_code
    :cannot_run(reason) => fail CannotRun { program, reason }
    :cannot_pass_pin(reason) => fail error.other("can't pass the pin to {program}: {reason}")
  }
}

// These aren't failures, since the keeper has to be dismissed after any of them.
type Outcome = ended(u8) | cannot_run(system.FsError?) | cannot_pass_pin(system.FsError)

// `pin` is borrowed, so its lock can't be dropped until this returns.
fn run_pinned(pin: store.Pin, pin_keeper: Keeper, program: Str, arguments: [Text]) -> Outcome {
  claim before exec.start(_, options) {
    options.env.filter(variable => variable.name == "PINPRUNE_DATA").map(variable => variable.value)
      == [pin.path]
  }

  // It doesn't return while the command is running.
  claim exec.start.calls.size <= 1
  claim after exec.start(_, _) returned :started(child) {
    any exec.wait_for_end(awaited) returned :exited(_) | :killed(_) { awaited == child }
  }

  // The command gets a copy of the lock, so whatever it leaves running keeps the version too. This
  // process holds on to its own, since a command may close descriptors that it doesn't know.
  shared_lock = match Exec.from_file(pin.lock.file, 0) {
    :ok(conn) => conn
    :failed(reason) => return :cannot_pass_pin(reason)
  }

  (first_extra_fd, extras) = extra_descriptors(shared_lock)
  options = exec.Start {
    input: :inherit,
    output: :inherit,
    error: :inherit,
    group: :inherit,
    passes_inherited_fds: true,
    extra_fds: extras.map(extra => extra.id()),
    first_extra_fd,
    env: [
      exec.Variable { name: "PINPRUNE_DATA", value: pin.path },
      exec.Variable { name: "PINPRUNE_VERSION", value: pin.version.name() },
    ],
  }

  keyboard = Keyboard.find()
  sockets.receive_signals(relay.signals, received => {
    match exec.start(exec.any_program(program, arguments), options) {
      :started(child) => {
        pin_keeper.watch(child)
        :ended(relay.wait(child, received, keyboard))
      }
      :not_runnable => :cannot_run(none)
      :failed(reason) => :cannot_run(reason)
    }
  })
}

// The first descriptor after standard input, output and error.
const lowest_extra_fd = 3

// The usual place for the command's copy of the lock, above the single digits that scripts use.
const usual_lock_fd = 20

// Returns the descriptors to give the command, and the number of the first. A child's extra
// descriptors are consecutive, and an inherited one is lost unless it's among them or above them.
// So if any below the lock's usual place are inherited, the lock joins the first run of those.
fn extra_descriptors(take lock: net.Conn) -> (Int, List<net.Conn>) {
  var first = lowest_extra_fd, extras = List<net.Conn>()
  loop {
    number = first + extras.size
    match Exec.inherited(system.any_setting("{number}")) {
      :ok(inherited) => extras.push(inherited)
      :failed(:closed) if extras.is_empty() and number < usual_lock_fd => first += 1
      :failed(:closed) => {
        extras.push(lock)
        return (first, extras)
      }
      // A device or a folder, such as another pin, can't be an extra, so the lock has to go below
      // the run. If there's no room, the command does without a copy.
      :failed(_) if first == lowest_extra_fd => return (first, extras)
      :failed(_) => {
        extras.insert(0, lock)
        return (first - 1, extras)
      }
    }
  }
}
