// Handles one connection: it reads each line, carries it out, and sends the reply.
import net
import server/auth_throttle
import server/config
import server/listener
import server/saved_state
import ./clients { Client }
import ./forecasters { Forecaster }
import ./guests { Guests, Pass }
import ./protocol { Request }
import ./rejection { Rejection }
import ./screens { Screen }
import ./state { State, database }
import ./station { Station }

// How soon a screen notices that the machine's clock has been set.
const clock_check_interval = 1s

pub const options: listener.Options = listener.Options {
  files_per_connection: 0,
  memory_per_connection: 1 << 20,  // enough for a board of a few thousand warnings
  request_read_timeout: 30s,
  shutdown_timeout: 4s,
}

pub fn handle_connection(
  edit connection: listener.Connection,
  tokens: config.Tokens,
  station: Station?,
) {
  var client = Client()

  // To hang up, this has to return. If it failed after a reply, the listener would reset the
  // connection, and the client would lose whatever it hadn't read.
  answer_requests(edit client, edit connection, tokens, station) catch Rejection(reason) {
    client.reply(edit connection, reason.reply())
    client.flush(edit connection)
  }
}

// Fails with a Rejection at a request that ends the connection.
fn answer_requests(
  edit client: Client,
  edit connection: listener.Connection,
  tokens: config.Tokens,
  station: Station?,
) {
  proved require client.forecaster is none

  // **Only a forecaster.** The last token that was checked on this connection was a right one.
  claim before Forecaster.publish(_, _) {
    last auth_throttle.verify_token_text(_, _, _) returned :valid(_)
  }

  // It was this client's token that was checked, and against the forecasters' own.
  claim before auth_throttle.verify_token_text(_, token, known) {
    last Client.read_request returned some(:login(sent))
      and sent == token
      and identical(known, tokens)
  }

  // What's published is the request that has just been read.
  claim before Forecaster.publish(_, bulletin) {
    last Client.read_request returned some(:publish(requested)) and requested == bulletin
  }

  // Every request is read against the station file, and no bulletin gets past it.
  claim before Client.read_request(_, _, used) { identical(used, station) }
  claim before Forecaster.publish(_, bulletin) {
    if station is some(listed) { bulletin.keeps_to(listed) }
  }

  // A screen starts out empty, and is for the counties or the channel that it has just asked for.
  claim before follow(_, _, screen, _) {
    last Client.read_request returned some(request) and screen.board.is_empty() and match request {
      :subscribe(requested) => screen.coverage == requested and screen.channel is none
      :channel(name) => station?.channels.get(name) is some(channel) and screen.is_for(channel)
      else => false
    }
  }

  var pass: Pass? = none
  loop {
    invariant if client.forecaster is not none {
      last auth_throttle.verify_token_text(_, _, _) returned :valid(_)
    }

    request = client.read_request(edit connection, station)
    if not is_from_guest(request, client.forecaster) {
      pass = none
    } else if pass is none {
      pass = admit_guest(edit connection)
    }

    match request else continue {
      :login(token) => {
        client.log_in(edit connection, token, tokens)
        client.reply(edit connection, "OK")
      }
      :publish(bulletin) => {
        author = client.forecaster else fail Rejection.login
        client.reply(edit connection, author.publish(bulletin))
        client.flush(edit connection)  // The reply mustn't wait while the next bulletin is saved.
      }
      :subscribe(coverage) => follow(edit client, edit connection, Screen(coverage), station)
      :channel(name) => {
        channel = station?.channels.get(name) else panic("an unlisted channel has been refused")
        follow(edit client, edit connection, Screen.for_channel(channel), station)
      }
      :ping => client.reply(edit connection, "PONG")
    }
  }
}

// `request` is none if it was refused as it was read.
fn is_from_guest(request: Request?, forecaster: Forecaster?) -> Bool {
  match request {
    some(:login(_)) => false
    some(:subscribe(_) | :channel(_)) => true
    some(:publish(_) | :ping) | none => forecaster is none
  }
}

fn admit_guest(edit connection: listener.Connection) -> Pass {
  Guests.admit(options.effective_max_connections()) else {
    connection.mark_idle()  // Otherwise the listener would reset the connection after a reply.
    fail listener.EndReason.full
  }
}

// Keeps a screen up to date until its connection ends. A slow one skips ahead to what's in force
// now, so nothing queues up for it and it holds up nobody else.
fn follow(
  edit client: Client,
  edit connection: listener.Connection,
  take screen: Screen,
  station: Station?,
) {
  // **Nothing is left unsent.** A screen only waits once it has been sent its latest update.
  claim before wait_until_stale(_, _, _, _) {
    last catch_up returned update
      and last listener.Connection.send(_, sent) returned _
      and sent.ends_with(update)
  }

  claim before wait_until_stale(_, _, _, _) {
    catch_up.calls.size == wait_until_stale.calls.size + 1
  }

  client.send_update(edit connection, "OK\n{catch_up(edit screen, is_first: true)}")
  loop {
    wait_until_stale(edit client, edit connection, screen, station)
    client.send_update(edit connection, catch_up(edit screen))
  }
}

// Returns the lines to send, which may be none at all.
fn catch_up(edit screen: Screen, is_first: Bool = false) -> Text {
  // The board is drawn from what's saved, at the present time.
  claim last saved_state.Database<State>.state(_) returned saved
    and last Clock.now returned now
    and screen.drawn_at == now
    and screen.is_right(saved, now)

  // After its first update, a screen gets one exactly when its board has changed.
  claim result.is_empty() == (not is_first and screen.board == old screen.board)

  state = database.state()
  changes = screen.catch_up(state, Clock.now())
  if changes.is_empty() and not is_first { "" } else { screen.update(changes, state) }
}

// Returns when a bulletin or the time may have changed the screen's board, and answers its requests
// meanwhile. Half a line from it doesn't hold up its updates.
fn wait_until_stale(
  edit client: Client,
  edit connection: listener.Connection,
  screen: Screen,
  station: Station?,
) {
  // No wait runs past a warning's end, and the clock is read again at least once a second.
  claim before listener.Connection.wait_for_more_input_or(_, _, limit, _) {
    last Clock.now returned now and 0s < limit <= screen.time_left(now) and limit <= 1s
  }

  news = database.watch(state => screen.is_behind(state)) catch e {
    Log.line("can't follow the warnings: {e}")
    fail listener.EndReason.aborted
  }

  while not news.is_due() {
    time_left = screen.time_left(Clock.now())
    if time_left <= 0s { return }

    timeout = min(time_left, clock_check_interval)
    match client.read_request_or(edit connection, station, news, timeout) else continue {
      :ping => client.reply(edit connection, "PONG")
      :login(_) | :publish(_) | :subscribe(_) | :channel(_) =>
        client.reply(edit connection, Rejection.subscribed.reply())
    }
  }
}

// The listener calls this whenever a connection ends, unless handle_connection returned normally.
pub fn send_goodbye(socket: net.Conn, reason: listener.EndReason) {
  rejection: Rejection = match reason {
    :full => :busy
    :too_long => :too_long
    :draining | :idle | :stopped(_) | :closed | :aborted => return
  }

  _ = Net.write(socket, "{rejection.reply()}\n")
}
