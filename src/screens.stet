// What a subscriber has been told so far. A new screen starts from an empty board, and catches up
// in the same way as one that has been listening all along.
import time
import ./boards { Board, Changes }
import ./names { County, Warning }
import ./state { State }
import ./ticker

pub type Screen {
  pub readonly coverage: List<County>,
  pub readonly board: Board = Board(),
  pub readonly drawn_at: Moment = Moment.epoch(),
}

pub fn Screen.new(coverage: List<County>) -> Screen { Screen { coverage } }

pub fn Screen.catch_up(edit self, state: State, now: Moment) -> Changes {
  // **Same warnings.** What a screen ends up showing doesn't depend on what it showed before.
  claim every county: County, warning: Warning {
    result.applied_to(old @board, (county, warning))
      == if @coverage.has(county) { state.in_force_until(county, warning, now) } else { none }
  }

  // The next changes start from what the screen really shows.
  claim every key: (County, Warning) { @board.get(key) == result.applied_to(old @board, key) }
  claim @coverage == old @coverage

  board = state.board(@coverage, now)
  changes = boards.changes_between(@board, board)
  @board = board
  @drawn_at = now
  changes
}

// Returns whether a bulletin has changed this screen's board since it last caught up.
pub fn Screen.is_behind(self, state: State) -> Bool { state.board(@coverage, @drawn_at) != @board }

// Returns the time at which the first of the board's warnings ends.
pub fn Screen.next_expiry(self) -> Moment? {
  claim every _, until in @board { result is some(first) and first <= until }

  @board.values().min()
}

// Returns the lines for the changes that `catch_up` has just found in `state`. Every SHOW comes
// before any DROP, so that an upgrade leaves no gap even on a screen that draws each line at once.
pub fn Screen.update(self, changes: Changes, state: State) -> Text {
  var lines = ""
  for (county, warning) in changes.shown.keys().sorted() {
    until = changes.shown[(county, warning)]
    lines.add("SHOW {county} {warning.id()} {time.format(until).replace(".000Z", "Z")}\n")
  }

  for (county, warning) in changes.dropped.sorted() {
    lines.add("DROP {county} {warning.id()} {why_dropped(state, county, warning)}\n")
  }

  lines.add("TICKER {ticker.line(@board)}\n")
  lines
}

fn why_dropped(state: State, county: County, warning: Warning) -> Str {
  match state.ruling(county, warning)?.verdict {
    some(:canceled) => "canceled"
    some(:upgraded) => "upgraded"
    some(:until(_)) | none => "expired"
  }
}
