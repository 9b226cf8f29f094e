// A screen's connection, from the moment that it subscribes: it's sent an update, waits until that
// may be stale, and is sent the next.
import server/listener
import server/saved_state
import ./clients { Client }
import ./rejection { Rejection }
import ./screens { Screen }
import ./state { State, database }
import ./station { Station }

// How soon a screen notices that the machine's clock has been set.
const clock_check_interval = 1s

// Keeps a screen up to date until its connection ends. A slow one skips ahead to what's in force
// now, so nothing queues up for it and it holds up nobody else.
pub fn follow(
  edit client: Client,
  edit connection: listener.Connection,
  take screen: Screen,
  station: Station?,
) {
  // **Nothing is left unsent.** A screen only waits once it has been sent its latest update.
  claim before wait_until_stale(_, _, _, _) {
    last catch_up returned update
      and last listener.Connection.send(_, sent) returned _
      and sent.ends_with(update)
  }

  claim before wait_until_stale(_, _, _, _) {
    catch_up.calls.size == wait_until_stale.calls.size + 1
  }

  client.send_update(edit connection, "OK\n{catch_up(edit screen, is_first: true)}")
  loop {
    wait_until_stale(edit client, edit connection, screen, station)
    client.send_update(edit connection, catch_up(edit screen))
  }
}

// Returns the lines to send, which may be none at all.
fn catch_up(edit screen: Screen, is_first: Bool = false) -> Text {
  // The board is drawn from what's saved, at the present time.
  claim last saved_state.Database<State>.state(_) returned saved
    and last Clock.now returned now
    and screen.drawn_at == now
    and screen.is_right(saved, now)

  // After its first update, a screen gets one exactly when its board has changed.
  claim result.is_empty() == (not is_first and screen.board == old screen.board)

  state = database.state()
  changes = screen.catch_up(state, Clock.now())
  if changes.is_empty() and not is_first { "" } else { screen.update(changes, state) }
}

// Returns when a bulletin or the time may have changed the screen's board, and answers its requests
// meanwhile. Half a line from it doesn't hold up its updates.
fn wait_until_stale(
  edit client: Client,
  edit connection: listener.Connection,
  screen: Screen,
  station: Station?,
) {
  // No wait runs past a warning's end, and the clock is read again at least once a second.
  claim before listener.Connection.wait_for_more_input_or(_, _, limit, _) {
    last Clock.now returned now and 0s < limit <= screen.time_left(now) and limit <= 1s
  }

  news = database.watch(state => screen.is_behind(state)) catch e {
    Log.line("can't follow the warnings: {e}")
    fail listener.EndReason.aborted
  }

  while not news.is_due() {
    time_left = screen.time_left(Clock.now())
    if time_left <= 0s { return }

    timeout = min(time_left, clock_check_interval)
    match client.read_request_or(edit connection, station, news, timeout) else continue {
      :ping => client.reply(edit connection, "PONG")
      :login(_) | :publish(_) | :subscribe(_) | :channel(_) =>
        client.reply(edit connection, Rejection.subscribed.reply())
    }
  }
}
