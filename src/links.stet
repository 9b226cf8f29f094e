// Reads a client's lines and sends its replies. If a reply can't be delivered, the lines that have
// already arrived are still read, so a batch doesn't depend on its sender staying.
import net
import tasks
import server/listener
import ./protocol { max_line_size }

pub type Link {
  pub forecaster_name: Text? = none,
  names_logged: Set<Text> = Set(),

  // Once a write has failed, the listener refuses to read, so the input is kept here instead.
  backlog: List<u8>? = none,
}

pub fn Link.new() -> Link { Link {} }

// The reply may be held back until the next flush, if more requests have arrived.
pub fn Link.reply(edit self, edit connection: listener.Connection, reply: Str) {
  if @backlog is not none { return @log_loss() }
  connection.send("{reply}\n") catch :aborted { @give_up_replying(connection) }
}

pub fn Link.flush(edit self, edit connection: listener.Connection) {
  if @backlog is not none { return }
  connection.flush() catch _ { @give_up_replying(connection) }
}

fn Link.give_up_replying(edit self, connection: listener.Connection) {
  @backlog = copy connection.buffered()
  @log_loss()
}

fn Link.log_loss(edit self) {
  if @forecaster_name is some(name) and @names_logged.add(name) {
    Log.line("replies to {name} couldn't be delivered, so the end of their batch may be lost")
  }
}

pub fn Link.read_line(edit self, edit connection: listener.Connection) -> List<u8> {
  // **Whole lines.** It's everything up to a line ending, and never a line that's cut off.
  claim if succeeds {
    if @backlog is none {
      connection.consumed
        == old connection.consumed + result + listener.line_ending(connection.had_crlf)
    } else {
      last take_line returned some(line) and line == result
    }
  }

  // A read that waits would flush by itself, and its failure would look like the end of the input.
  if not connection.buffered().has('\n') { @flush(edit connection) }
  if edit @backlog is some(backlog) { return read_backlog(edit backlog, connection.socket) }

  connection.mark_idle()  // A shutdown doesn't wait for a connection that is between requests.
  connection.read_line(max_line_size)
}

// This only reads what the system has already received, and then ends the connection.
fn read_backlog(edit backlog: List<u8>, socket: net.Conn) -> List<u8> {
  if not tasks.yield_now() { fail listener.EndReason.aborted }
  loop {
    if take_line(edit backlog) is some(line) {
      if line.size > max_line_size { fail listener.EndReason.too_long }
      return line
    }

    if backlog.size > max_line_size + "\r".size { fail listener.EndReason.too_long }
    if Net.read_some(socket, edit backlog, 4 << 10) is not :ok(1..) {
      fail listener.EndReason.aborted
    }
  }
}

// Removes the first line, if it's whole, and returns it without its ending.
fn take_line(edit input: List<u8>) -> List<u8>? {
  claim match result {
    some(line) => not line.has('\n')
      and (old input == line + "\r\n".bytes + input
        or (old input == line + "\n".bytes + input and line.last() != some('\r')))
    none => input == old input and not input.has('\n')
  }

  end = try input.find('\n')
  line = copy input[..if end > 0 and input[end - 1] == '\r' { end - 1 } else { end }]
  input.remove_range(0, end + 1)
  line
}
