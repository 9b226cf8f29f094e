// What a subscriber has been told so far. A new screen starts from an empty board, and catches up
// in the same way as one that has been listening all along.
import ./boards { Board, Changes }
import ./names { County, Warning }
import ./state { State }
import ./station { Channel }
import ./ticker
import ./updates

pub type Screen {
  pub readonly coverage: List<County>,
  pub readonly channel: Channel? = none,  // This only affects the ticker.
  pub readonly board: Board = Board(),
  pub readonly drawn_at: Moment = Moment.epoch(),
  next_expiry: Moment? = none,  // when the first of the board's warnings ends
}
  claim every _, until in @board { @next_expiry is some(first) and first <= until }

pub fn Screen.new(coverage: List<County>) -> Screen {
  claim result.coverage == coverage and result.board.is_empty() and result.channel is none

  Screen { coverage }
}

pub fn Screen.for_channel(channel: Channel) -> Screen {
  claim result.is_for(channel) and result.board.is_empty()

  Screen { coverage: channel.on_air_names.keys(), channel }
}

pub spec fn Screen.is_for(self, channel: Channel) -> Bool {
  @channel is some(own)
    and identical(own, channel)
    and every county: County { @coverage.has(county) == channel.on_air_names.has(county) }
}

// The screen has every warning that's in force in its counties at that time, and nothing else.
pub spec fn Screen.is_right(self, state: State, now: Moment) -> Bool {
  every county: County, warning: Warning {
    @board.get((county, warning))
      == if @coverage.has(county) { state.in_force_until(county, warning, now) } else { none }
  }
}

pub fn Screen.catch_up(edit self, state: State, now: Moment) -> Changes {
  // **Same warnings.** What a screen ends up showing doesn't depend on what it showed before.
  claim every county: County, warning: Warning {
    result.applied_to(old @board, (county, warning))
      == if @coverage.has(county) { state.in_force_until(county, warning, now) } else { none }
  }

  // The next changes start from what the screen really shows.
  claim every key: (County, Warning) { @board.get(key) == result.applied_to(old @board, key) }
  claim @coverage == old @coverage and identical(@channel, old @channel)
  claim result.is_empty() == (@board == old @board)

  // `is_behind` and `time_left` go by this time, and neither asks for another update at once.
  claim @drawn_at == now and @is_right(state, now) and @time_left(now) > 0s

  board = state.board(@coverage, now)
  changes = boards.changes_between(@board, board)
  @next_expiry = board.values().min()
  @board = board
  @drawn_at = now
  changes
}

// Returns whether a bulletin has changed this screen's board since it last caught up.
pub fn Screen.is_behind(self, state: State) -> Bool {
  claim result == not @is_right(state, @drawn_at)

  state.board(@coverage, @drawn_at) != @board
}

// Returns how long the board stays right if no bulletin changes it, which is 0s or less once it may
// be wrong.
pub fn Screen.time_left(self, now: Moment) -> Duration {
  // If the clock has been set back, a warning that seemed to be over may be in force after all.
  if now < @drawn_at { return 0s }
  if @next_expiry is some(end) { end - now } else { forever }
}

// **Waking.** For as long as a screen is left alone, it shows what a new one would. That holds
// whatever has been published since it was drawn, and wherever the clock has been set.
pub proof fn a_waiting_screen_misses_nothing(
  screen: Screen,
  state: State,
  now: Moment,
  later: Moment,
) {
  require not screen.is_behind(state), 0s <= later - now < screen.time_left(now)

  claim screen.is_right(state, later)
}

// **Channels.** Whatever each showed before, a channel's screen has the warnings of one that
// subscribed to the same counties, in any order.
pub proof fn a_channel_has_the_same_warnings_as_a_subscriber(
  on_air: Screen,
  subscriber: Screen,
  channel: Channel,
  state: State,
  now: Moment,
) {
  require on_air.is_for(channel), on_air.is_right(state, now), subscriber.is_right(state, now)
  require every county: County {
    subscriber.coverage.has(county) == channel.on_air_names.has(county)
  }

  claim every county: County, warning: Warning {
    on_air.board.get((county, warning)) == subscriber.board.get((county, warning))
  }
}

// Returns the text for the changes that `catch_up` has just found in `state`.
pub fn Screen.update(self, changes: Changes, state: State) -> Text {
  var text = ""
  for line in updates.lines_for(changes, state) { line.add_to(edit text) }

  text.add("TICKER {@ticker_line()}\n")
  text
}

fn Screen.ticker_line(self) -> Text {
  if @channel is some(channel) { ticker.channel_line(@board, channel) } else { ticker.line(@board) }
}
