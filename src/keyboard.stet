// A terminal sends Ctrl-C and Ctrl-\ to every process of its foreground group, wherever their
// streams lead. A signal doesn't say who sent it, so this goes by who could have.
import unix
import ./processes

pub type Keyboard { had_terminal: Bool }

// Call it early. A key may end the session's leader, and this process then loses its terminal.
pub fn Keyboard.find() -> Keyboard {
  Keyboard { had_terminal: processes.status_of(Process.pid())?.has_terminal == true }
}

// Says whether a signal that this process got may be a key's, which the command then got too.
pub fn Keyboard.may_have_sent(self, signal: unix.SignalKind, command: Int) -> Bool {
  signal is :int | :quit
    and (unix.Stream.all.any(stream => Terminal.is_terminal(stream))
      or (@had_terminal and not is_in_background()))
    and not has_left_group(command)
}

// A shell also takes the terminal back when a key has ended its job, but then the leader has gone.
fn is_in_background() -> Bool {
  own = processes.status_of(Process.pid()) else return false
  own.has_terminal
    and own.foreground_group != own.group
    and processes.status_of(own.group) is not none
}

// Some commands start a group of their own, as `timeout` does.
fn has_left_group(command: Int) -> Bool {
  processes.status_of(command) is some(status) and status.group != Process.identity().process_group
}
