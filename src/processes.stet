// What /proc says of a process, whichever user it belongs to.
import io

pub data Status {
  // Every thread has ended. A keeper needs this stricter test than the one in `holders.describe`,
  // since any thread may still be reading its version.
  has_ended: Bool,
  parent: Int,
  group: Int,
  has_terminal: Bool,     // a controlling one
  foreground_group: Int,  // on that terminal
  started: Int,           // in clock ticks from the machine's boot
}

pub fn all_pids() -> List<Int> {
  names = io.list_names("/proc") catch _ { return [] }
  names.filter_map(name => name.to_int())
}

// Returns none if the process is hidden, or has ended and been waited for.
pub fn status_of(pid: Int) -> Status? {
  line = io.read("/proc/{pid}/stat") catch _ { return none }
  parse_status(line)
}

// The fields follow the program's name, which is in parentheses, and may have any bytes.
fn parse_status(line: [u8]) -> Status? {
  fields = try line.cut_last(')').1?.words().list()
  if fields.size < 20 { return none }
  Status {
    // One whose first thread has ended is shown as a zombie, though its others may run on.
    has_ended: fields[0] == "Z" and fields[17] == "1",
    parent: try fields[1].to_int(),
    group: try fields[2].to_int(),
    has_terminal: fields[4] != "0",
    foreground_group: try fields[5].to_int(),
    started: try fields[19].to_int(),
  }
}

expect parse_status("9 (a) Z 1 (b) S 7 8 6 34816 5 0 0 0 0 0 0 0 0 0 20 0 1 0 618 4096\n")
  == Status {
    has_ended: false,
    parent: 7,
    group: 8,
    has_terminal: true,
    foreground_group: 5,
    started: 618,
  }

expect parse_status("") is none
