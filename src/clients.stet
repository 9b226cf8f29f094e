// One client, for as long as it's connected. All reading and writing goes through its methods.
//
// The listener only lends its Connection, and a record can't keep what it's lent to edit. That's
// why each method is passed the connection.
import net
import tasks
import server/config
import server/listener
import server/saved_state
import ./forecasters { Forecaster }
import ./protocol { Request, max_line_size }
import ./rejection { Rejection }
import ./station { Station }

pub type Client {
  pub readonly forecaster: Forecaster? = none,  // whoever logged in last
  replies: Replies = :delivered,
}

// A batch doesn't depend on its sender staying, so the lines that have arrived are still read once
// replies are lost. The listener refuses to read after a failed write, so they're kept in `unread`.
type Replies = delivered | lost(unread: List<u8>, names_logged: Set<Text>)

pub fn Client.new() -> Client { Client {} }

pub fn Client.log_in(
  edit self,
  edit connection: listener.Connection,
  token: Str,
  tokens: config.Tokens,
) {
  @forecaster = forecasters.log_in(connection.socket, token, tokens) else fail Rejection.token
  connection.idle_timeout = forever  // Hours may pass between bulletins.
}

// The reply may be held back until the next flush, if more requests have arrived.
pub fn Client.reply(edit self, edit connection: listener.Connection, reply: Str) {
  if @replies is :lost(_, _) { return @log_loss() }
  connection.send("{reply}\n") catch :aborted { @give_up_replying(connection) }
}

pub fn Client.flush(edit self, edit connection: listener.Connection) {
  if @replies is :lost(_, _) { return }
  connection.flush() catch _ { @give_up_replying(connection) }
}

// Unlike a reply, this ends the connection if it can't be delivered. A screen that missed an update
// would be wrong from then on, and it has no bulletins to carry out.
pub fn Client.send_update(self, edit connection: listener.Connection, update: Str) {
  connection.send(update)
}

fn Client.give_up_replying(edit self, connection: listener.Connection) {
  @replies = :lost(unread: copy connection.buffered(), names_logged: Set())
  @log_loss()
}

fn Client.log_loss(edit self) {
  author = @forecaster else return
  if edit @replies is :lost(_, names_logged) and names_logged.add(author.name) {
    Log.line(
      "replies to {author.name} couldn't be delivered, so the end of their batch may be lost"
    )
  }
}

// Returns none if the request has been refused.
pub fn Client.read_request(
  edit self,
  edit connection: listener.Connection,
  station: Station?,
) -> Request? {
  // A request is made from one whole line, and nothing else.
  claim if succeeds and result is some(request) {
    Client.read_line.calls.size == 1
      and last Client.read_line returned line
      and protocol.parse(line, station) == request
  }

  line = @read_line(edit connection)
  protocol.parse(line, station) catch reason {
    // The client may be speaking another protocol, so its later lines mustn't run as commands.
    if reason is :command { fail reason }
    @reply(edit connection, reason.reply())
    none
  }
}

// The same for a screen, whose updates mustn't wait for the rest of a line. It also returns none if
// there's news, the time runs out or only part of a line arrives.
pub fn Client.read_request_or(
  edit self,
  edit connection: listener.Connection,
  station: Station?,
  news: saved_state.Watch,
  timeout: Duration,
) -> Request? {
  connection.mark_idle()
  if listener.is_draining() { fail listener.EndReason.draining }
  _ = connection.wait_for_more_input_or(news.key, timeout, () => news.is_due())

  input = connection.buffered()
  if not input.has('\n') and input.size <= max_line_size { return none }
  @read_request(edit connection, station)
}

fn Client.read_line(edit self, edit connection: listener.Connection) -> List<u8> {
  // **Whole lines.** It's everything up to a line ending, and never a line that's cut off.
  claim if succeeds {
    if @replies is :delivered {
      connection.consumed
        == old connection.consumed + result + listener.line_ending(connection.had_crlf)
    } else {
      last take_line returned some(line) and line == result
    }
  }

  // A read that waits would flush by itself, and its failure would look like the end of the input.
  if not connection.buffered().has('\n') { @flush(edit connection) }
  if edit @replies is :lost(unread, _) {
    return read_remaining_line(edit unread, connection.socket)
  }

  connection.mark_idle()  // A shutdown doesn't wait for a connection that is between requests.
  connection.read_line(max_line_size)
}

// This only reads what the system has already received, and then ends the connection.
fn read_remaining_line(edit unread: List<u8>, socket: net.Conn) -> List<u8> {
  if not tasks.yield_now() { fail listener.EndReason.aborted }
  loop {
    if take_line(edit unread) is some(line) {
      if line.size > max_line_size { fail listener.EndReason.too_long }
      return line
    }

    if unread.size > max_line_size + "\r".size { fail listener.EndReason.too_long }
    if Net.read_some(socket, edit unread, 4 << 10) is not :ok(1..) {
      fail listener.EndReason.aborted
    }
  }
}

// Removes the first line, if it's whole, and returns it without its ending.
fn take_line(edit input: List<u8>) -> List<u8>? {
  claim match result {
    some(line) => not line.has('\n')
      and (old input == line + "\r\n".bytes + input
        or (old input == line + "\n".bytes + input and line.last() != some('\r')))
    none => input == old input and not input.has('\n')
  }

  end = try input.find('\n')
  line = copy input[..if end > 0 and input[end - 1] == '\r' { end - 1 } else { end }]
  input.remove_range(0, end + 1)
  line
}
