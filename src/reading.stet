// Runs a reader's command while its version is pinned.
import error
import exec
import net
import sockets
import system
import tasks
import unix
import ./keeper { Keeper }
import ./keyboard { Keyboard }
import ./processes
import ./store

// The reason is none if the file is there, but isn't a program.
pub data CannotRun { program: Text, reason: system.FsError? }

pub CannotRun is Shown {
  fn text(self) -> LogLine {
    if @reason is some(reason) {
      "can't run {@program}: {reason}"
    } else {
      "can't run {@program}: it isn't a program"
    }
  }
}

pub const relayed_signals: List<unix.SignalKind> = [:term, :hup, :int, :quit, :usr1, :usr2, :alrm]

// Returns the command's exit code, as a shell would report it.
pub fn run(store_path: Path, wanted: store.Wanted?, program: Str, arguments: [Text]) -> u8 {
  claim before run_pinned(pin, _, _, _) {
    any store.pin(path, asked) returned won {
      path == store_path
        and asked == wanted
        and won.path == pin.path
        and won.lock.file == pin.lock.file
    }
  }

  // A keeper is given the lock before the command starts, and isn't dismissed until that has ended.
  claim before run_pinned(pin, _, _, _) {
    Keeper.dismiss never called
      and any keeper.start(kept, _) returned _ { kept.lock.file == pin.lock.file }
  }

  claim before Keeper.dismiss(_) { run_pinned returned _ or run_pinned failed _ }
  claim run_pinned.calls.size <= 1

  // No command runs without the pin, and nothing unlocks it.
  claim never uses programs except [run_pinned, keeper.start, Keeper.dismiss]
  claim never uses files except [store.pin, exec.start, exec.start_detached, processes.status_of]

  pin = store.pin(store_path, wanted)
  pin_keeper = keeper.start(pin, [Text(program)] + arguments)
  exit_code = run_pinned(pin, pin_keeper, program, arguments) catch e {
    pin_keeper.dismiss()
    fail e
  }

  pin_keeper.dismiss()
  exit_code
}

// `pin` is borrowed, so its lock can't be dropped until this returns.
fn run_pinned(pin: store.Pin, pin_keeper: Keeper, program: Str, arguments: [Text]) -> u8 {
  claim before exec.start(_, options) {
    options.env.filter(variable => variable.name == "PINPRUNE_DATA").map(variable => variable.value)
      == [pin.path]
  }

  // It doesn't return or fail while the command is running.
  claim exec.start.calls.size <= 1
  claim after exec.start(_, _) returned :started(child) {
    any exec.wait_for_end(awaited) returned :exited(_) | :killed(_) { awaited == child }
  }

  // The command gets a copy of the lock, so whatever it leaves running keeps the version too. This
  // process holds on to its own, since a command may close descriptors that it doesn't know.
  shared_lock = match Exec.from_file(pin.lock.file, 0) {
    :ok(conn) => conn
    :failed(reason) => fail error.other("can't pass the pin to {program}: {reason}")
  }

  (first_extra_fd, extras) = extra_descriptors(shared_lock)
  options = exec.Start {
    input: :inherit,
    output: :inherit,
    error: :inherit,
    group: :inherit,
    passes_inherited_fds: true,
    extra_fds: extras.map(extra => extra.id()),
    first_extra_fd,
    env: [
      exec.Variable { name: "PINPRUNE_DATA", value: pin.path },
      exec.Variable { name: "PINPRUNE_VERSION", value: pin.version.name() },
    ],
  }

  keyboard = Keyboard.find()
  sockets.receive_signals(relayed_signals, signals => {
    match exec.start(exec.any_program(program, arguments), options) {
      :started(child) => {
        pin_keeper.watch(child)
        wait_relaying(child, signals, keyboard)
      }
      :not_runnable => fail CannotRun { program, reason: none }
      :failed(reason) => fail CannotRun { program, reason }
    }
  })
}

// Returns the descriptors to give the command, and the number of the first. A child's extra
// descriptors are consecutive, and an inherited one is lost unless it's among them or above them.
// So the lock joins the first run of inherited ones. If there's none, it's above the single digits
// that scripts use.
fn extra_descriptors(take lock: net.Conn) -> (Int, List<net.Conn>) {
  var first = 3, extras = List<net.Conn>()
  loop {
    number = first + extras.size
    match Exec.inherited(system.any_setting("{number}")) {
      :ok(inherited) => extras.push(inherited)
      :failed(:closed) if extras.is_empty() and number < 20 => first += 1
      :failed(:closed) => {
        extras.push(lock)
        return (first, extras)
      }
      // A device or a folder, such as another pin, can't be an extra, so the lock has to go below
      // the run. If there's no room, the command does without a copy.
      :failed(_) if first == 3 => return (first, extras)
      :failed(_) => {
        extras.insert(0, lock)
        return (first - 1, extras)
      }
    }
  }
}

// A signal mustn't end this process, since that would kill the command before it could clean up.
fn wait_relaying(child: exec.Child, signals: sockets.SignalQueue, keyboard: Keyboard) -> u8 {
  loop {
    (ending, signal) = tasks.race(() => exec.wait_for_end(child), () => signals.next())
    match ending {
      :exited(code) => return u8(code)
      :killed(number) => {
        // A shell only stops its script at Ctrl-C if the program died of it.
        if number == unix.SignalKind.int.number { Signals.exit_with_signal(:int) }
        return u8(128 + number)
      }
      :timed_out => {}
      :gone => panic("nothing else waits for the command")
    }

    // A second Ctrl-C often means "stop now", so the command mustn't get one twice.
    if signal is some(kind) and not keyboard.may_have_sent(kind, Exec.pid(child)) {
      // This fails if the command has just ended, or has become another user's. The wait goes on.
      _ = Exec.signal(child, kind, false)
    }
  }
}
