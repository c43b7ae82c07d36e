// Passes a reader's signals on to its command.
import exec
import sockets
import tasks
import unix
import ./keyboard { Keyboard }

pub const signals: List<unix.SignalKind> = [:term, :hup, :int, :quit, :usr1, :usr2, :alrm]

// Returns the command's exit code. A signal mustn't end this process, since that would kill the
// command before it could clean up.
pub fn wait(child: exec.Child, received: sockets.SignalQueue, keyboard: Keyboard) -> u8 {
  loop {
    (ending, signal) = tasks.race(() => exec.wait_for_end(child), () => received.next())
    match ending {
      :exited(code) => return u8(code)
      :killed(number) => {
        // A shell only stops its script at Ctrl-C if the program died of it.
        if number == unix.SignalKind.int.number { Signals.exit_with_signal(:int) }
        return u8(128 + number)
      }
      :timed_out => {}
      :gone => panic("nothing else waits for the command")
    }

    // A second Ctrl-C often means "stop now", so the command mustn't get one twice.
    if signal is some(kind) and not keyboard.may_have_sent(kind, Exec.pid(child)) {
      // This fails if the command has just ended, or has become another user's. The wait goes on.
      _ = Exec.signal(child, kind, false)
    }
  }
}
