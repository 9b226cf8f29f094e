// Handles one connection: it reads each line, carries it out, and sends the reply. A client that
// subscribes is handed over to following.stet.
import net
import server/auth_throttle
import server/config
import server/listener
import ./clients { Client }
import ./following { follow }
import ./forecasters { Forecaster }
import ./guests { Guests, Pass }
import ./protocol { Request }
import ./rejection { Rejection }
import ./screens { Screen }
import ./station { Station }

pub const options: listener.Options = listener.Options {
  files_per_connection: 0,
  memory_per_connection: 1 << 20,  // enough for a board of a few thousand warnings
  request_read_timeout: 30s,
  shutdown_timeout: 4s,
}

pub fn handle_connection(
  edit connection: listener.Connection,
  tokens: config.Tokens,
  station: Station?,
) {
  var client = Client()

  // To hang up, this has to return. If it failed after a reply, the listener would reset the
  // connection, and the client would lose whatever it hadn't read.
  answer_requests(edit client, edit connection, tokens, station) catch Rejection(reason) {
    client.reply(edit connection, reason.reply())
    client.flush(edit connection)
  }
}

// Fails with a Rejection at a request that ends the connection.
fn answer_requests(
  edit client: Client,
  edit connection: listener.Connection,
  tokens: config.Tokens,
  station: Station?,
) {
  proved require client.forecaster is none

  // **Only a forecaster.** The last token that was checked on this connection was a right one.
  claim before Forecaster.publish(_, _) {
    last auth_throttle.verify_token_text(_, _, _) returned :valid(_)
  }

  // It was this client's token that was checked, and against the forecasters' own.
  claim before auth_throttle.verify_token_text(_, token, known) {
    last Client.read_request returned some(:login(sent))
      and sent == token
      and identical(known, tokens)
  }

  // What's published is the request that has just been read.
  claim before Forecaster.publish(_, bulletin) {
    last Client.read_request returned some(:publish(requested)) and requested == bulletin
  }

  // Every request is read against the station file, and no bulletin gets past it.
  claim before Client.read_request(_, _, used) { identical(used, station) }
  claim before Forecaster.publish(_, bulletin) {
    if station is some(listed) { bulletin.keeps_to(listed) }
  }

  // A screen starts out empty, and is for the counties or the channel that it has just asked for.
  claim before follow(_, _, screen, _) {
    last Client.read_request returned some(request) and screen.board.is_empty() and match request {
      :subscribe(requested) => screen.coverage == requested and screen.channel is none
      :channel(name) => station?.channels.get(name) is some(channel) and screen.is_for(channel)
      else => false
    }
  }

  var pass: Pass? = none
  loop {
    invariant if client.forecaster is not none {
      last auth_throttle.verify_token_text(_, _, _) returned :valid(_)
    }

    request = client.read_request(edit connection, station)
    if not is_from_guest(request, client.forecaster) {
      pass = none
    } else if pass is none {
      pass = admit_guest(edit connection)
    }

    match request else continue {
      :login(token) => {
        client.log_in(edit connection, token, tokens)
        client.reply(edit connection, "OK")
      }
      :publish(bulletin) => {
        author = client.forecaster else fail Rejection.login
        client.reply(edit connection, author.publish(bulletin))
        client.flush(edit connection)  // The reply mustn't wait while the next bulletin is saved.
      }
      :subscribe(coverage) => follow(edit client, edit connection, Screen(coverage), station)
      :channel(name) => {
        channel = station?.channels.get(name) else panic("an unlisted channel has been refused")
        follow(edit client, edit connection, Screen.for_channel(channel), station)
      }
      :ping => client.reply(edit connection, "PONG")
    }
  }
}

// `request` is none if it was refused as it was read.
fn is_from_guest(request: Request?, forecaster: Forecaster?) -> Bool {
  match request {
    some(:login(_)) => false
    some(:subscribe(_) | :channel(_)) => true
    some(:publish(_) | :ping) | none => forecaster is none
  }
}

fn admit_guest(edit connection: listener.Connection) -> Pass {
  Guests.admit(options.effective_max_connections()) else {
    connection.mark_idle()  // Otherwise the listener would reset the connection after a reply.
    fail listener.EndReason.full
  }
}

// The listener calls this whenever a connection ends, unless handle_connection returned normally.
pub fn send_goodbye(socket: net.Conn, reason: listener.EndReason) {
  rejection: Rejection = match reason {
    :full => :busy
    :too_long => :too_long
    :draining | :idle | :stopped(_) | :closed | :aborted => return
  }

  _ = Net.write(socket, "{rejection.reply()}\n")
}
