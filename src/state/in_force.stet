// What's in force at a given time, in one county or on a whole board.
part of state

pub spec fn State.in_force_until(self, county: County, warning: Warning, now: Moment) -> Moment? {
  if @ruling(county, warning)?.verdict is some(:until(end)) and now < end { end } else { none }
}

// These are in alphabetical order.
pub fn State.counties_in_force(self, warning: Warning, now: Moment) -> List<County> {
  claim every county: County {
    result.has(county) == (@in_force_until(county, warning, now) is not none)
  }

  @counties_of(warning).filter(county => @ruling(county, warning)?.in_force_until(now) is not none)
}

pub fn State.board(self, coverage: [County], now: Moment) -> Board {
  // **Coverage.** A board has every warning that's in force in its counties, and nothing else.
  claim every county: County, warning: Warning {
    result.get((county, warning))
      == if coverage.has(county) { @in_force_until(county, warning, now) } else { none }
  }

  var board = Board()
  for covered in coverage { @add_county(edit board, covered, now) }

  board
}

fn State.add_county(self, edit board: Board, covered: County, now: Moment) {
  claim every county: County, warning: Warning {
    board.get((county, warning))
      == if county == covered and @in_force_until(county, warning, now) is some(end) {
        end
      } else {
        (old board).get((county, warning))
      }
  }

  rows = @rulings.all_by(it => it.ends).after((covered, now)).through(covered).to_map()
  prove every key, ruling in rows { @ruling(key.0, key.1) == ruling }
  prove every key, ruling in rows {
    key.0 == covered and ruling.verdict is :until(end) and now < end
  }

  prove every warning: Warning {
    if @in_force_until(covered, warning, now) is not none { rows.has((covered, warning)) }
  }

  for key, ruling in rows {
    invariant every county: County, warning: Warning {
      board.get((county, warning))
        == if rows.has((county, warning)) and not _rest.has((county, warning)) {
          @in_force_until(county, warning, now)
        } else {
          (old board).get((county, warning))
        }
    }

    if ruling.verdict is :until(end) { board[key] = end }
  }
}
