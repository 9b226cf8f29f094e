// Handles one connection: it reads each line, carries it out, and sends the reply.
import net
import server/listener
import server/rules
import ./bulletins { Bulletin }
import ./protocol { max_line_size }
import ./state { database }

pub const options: listener.Options = listener.Options {
  files_per_connection: 0,
  memory_per_connection: 256 << 10,
  request_read_timeout: 30s,
  shutdown_timeout: 4s,
}

pub fn handle_connection(edit connection: listener.Connection) {
  loop {
    connection.mark_idle()  // A shutdown doesn't wait for a connection that is between requests.
    line = connection.read_line(max_line_size)
    request = protocol.parse(line) catch reason {
      connection.send("ERR {reason.name}\n")

      // The client may be speaking another protocol, so its later lines mustn't run as commands.
      if reason is :command { return }
      continue
    }

    match request {
      :publish(bulletin) => connection.send("{publish(bulletin)}\n")
    }
  }
}

// Returns the reply, once the bulletin is on disk.
fn publish(bulletin: Bulletin) -> Text {
  database.change(rules.no_caller(), (state, _) => state.publish(bulletin)) catch e {
    Log.line("can't save a bulletin: {e}")
    return "ERR down"
  }

  "OK"
}

// The listener calls this whenever a connection ends, unless handle_connection returned normally.
pub fn send_goodbye(socket: net.Conn, reason: listener.EndReason) {
  match reason {
    :full => _ = Net.write(socket, "ERR busy\n")
    :too_long => _ = Net.write(socket, "ERR too_long\n")
    :draining | :idle | :stopped(_) | :closed | :aborted => {}
  }
}
