// A command may close its copy of the lock and outlive a killed `read`, as one under sudo does. So
// a keeper, which is another run of this program, has a copy until the command has ended.
//
// It's started before the command, so that there's no moment without it, and is then told the
// command's pid on its standard input. That ends when `read` does.
import error
import exec
import io
import sockets
import tasks
import unix
import ./processes
import ./relay
import ./store

// What a keeper is given as its program's name.
pub const program_name = "pinprune-keeper"

pub type Keeper { process: exec.ChildId }

// The command's words are only for a prune to show. A session of its own spares the keeper from
// whatever is sent to the reader's job.
pub fn start(pin: store.Pin, command: [Text]) -> Keeper {
  claim if succeeds { exec.start_detached returned :started(_) }
  claim before exec.start_detached(_, options) {
    any Exec.from_file(file, _) returned :ok(lock) {
      file == pin.lock.file and options.extra_fds == [lock.id()]
    }
  }

  lock = match Exec.from_file(pin.lock.file, 0) {
    :ok(conn) => conn
    :failed(reason) => fail cannot_start("{reason}")
  }

  options = exec.Start {
    input: :pipe,
    extra_fds: [lock.id()],
    group: :new_session,
    argv0: program_name,
  }

  words: List<Text> = ["{Process.pid()}"]
  match exec.start_detached(exec.any_program("/proc/self/exe", words + command), options) {
    :started(process) => Keeper { process }
    :not_runnable => fail cannot_start("it isn't a program")
    :failed(reason) => fail cannot_start("{reason}")
  }
}

fn cannot_start(reason: LogLine) -> error.Error {
  error.other("can't start the pin's keeper: {reason}")
}

// If the keeper has been killed, this process still has the pin.
pub fn Keeper.watch(self, command: exec.Child) {
  input = Exec.stream(@process, :input) else panic("the keeper's input is a pipe")
  _ = Net.write(input, "{Exec.pid(command)}")
}

// Waits for the keeper to go, so that the version is free as soon as `read` exits.
pub fn Keeper.dismiss(self) { _ = exec.stop(@process, :kill, 0s) }

// The keeper's own main.
pub fn run() -> u8 {
  reader = Env.args().first()?.to_int() else return 2

  // A `pkill -f` that's meant for the command finds this process too.
  sockets.receive_signals(relay.signals, _ => {
    told = io.read_stdin() catch _ { List<u8>() }
    commands = if told.to_int() is some(pid) { [pid] } else { orphans_of(reader) }
    for pid in commands { wait_while(() => is_running(pid)) }
  })

  0
}

// `reader` was killed as it started the command. If that got going, it's among the processes that
// started after this one, and have been adopted by the same parent.
fn orphans_of(reader: Int) -> List<Int> {
  wait_while(() => Process.identity().parent == reader)
  own = processes.status_of(Process.pid()) else panic("a keeper is started through /proc")
  processes.all_pids().filter(pid => {
    processes.status_of(pid) is some(other)
      and other.parent == own.parent
      and (other.started, pid) > (own.started, Process.pid())
  })
}

// One that /proc hides is taken to be running for as long as it has its pid.
fn is_running(pid: Int) -> Bool {
  if processes.status_of(pid) is some(status) {
    not status.has_ended
  } else {
    Process.is_alive(pid)
  }
}

// Most commands die with `read`, so the first looks come quickly.
fn wait_while(condition: fn() -> Bool) {
  var pause = 1ms
  while condition() {
    _ = tasks.sleep(pause)
    pause = min(pause * 2, 100ms)
  }
}
