// The saved data: where each warning stands in each county.
import server/saved_state
import server/store
import ./boards { Board }
import ./bulletins { Bulletin }
import ./names { County, Warning }
import ./rulings { Ruling, merge }

// Only a CANCEL may take the store past the first of these, so that a full store doesn't keep a
// warning on air. `acceptance.accept` enforces both, and the table's own limit only backs it up.
const max_rulings_without_cancels = 250_000
const max_rulings_with_cancels = 260_000

// How many rulings this bulletin may take the store up to.
pub fn ruling_limit(bulletin: Bulletin) -> Int {
  if bulletin.action is :cancel { max_rulings_with_cancels } else { max_rulings_without_cancels }
}

// Forgetting can't be undone, and it goes by a clock that may be wrong. So this many of the newest
// rulings are kept, and as many stars, however old they seem.
pub const rulings_to_keep = 100_000

// With `ends`, drawing a board doesn't have to read the county's past warnings.
data RulingIndexes { ends: store.Index<(County, Moment)>, issued: store.Index<Moment> }

RulingIndexes is store.Indexes<(County, Warning), Ruling> {
  fn add_keys(edit self, key: (County, Warning), ruling: Ruling) {
    @issued.add(ruling.issued)
    if ruling.verdict is :until(end) { @ends.add((key.0, end)) }
  }
}

data StarIndexes { issued: store.Index<Moment> }

StarIndexes is store.Indexes<Warning, Moment> {
  fn add_keys(edit self, _warning: Warning, issued: Moment) { @issued.add(issued) }
}

pub type State {
  rulings: store.Table<(County, Warning), Ruling, store.InMemory, RulingIndexes> =
    store.Table(max_rows: max_rulings_with_cancels),

  // When each warning was last canceled everywhere, by a star. That's the ruling in every county
  // that has none of its own, so a late bulletin can't take the warning to a new one.
  stars: store.Table<Warning, Moment, store.InMemory, StarIndexes> = store.Table(),
}

pub fn State.new() -> State { State {} }

pub State is store.Tables

pub const database = saved_state.Database<State>.new()

pub State is saved_state.Stored {
  fn rules(before: State, after: State, edit tx: saved_state.Tx) {
    newest_stands = after.rulings.all_changes(
      before.rulings,
      (_, earlier, later) => match (earlier, later) {
        (none, _) => true
        (some(replaced), some(ruling)) => not replaced.outranks(ruling)
        (some(removed), none) => removed.can_be_forgotten(tx.now)
      },
    )
    kept_newest_stands =
      tx.keeps_rule("a ruling stands until it's outranked or too old to matter", newest_stands)
    proved require kept_newest_stands

    latest_star_stands = after.stars.all_changes(
      before.stars,
      (_, earlier, later) => match (earlier, later) {
        (none, _) => true
        (some(replaced), some(issued)) => replaced <= issued
        (some(removed), none) => cancellation(removed).can_be_forgotten(tx.now)
      },
    )
    kept_latest_star_stands = tx.keeps_rule(
      "a star stands until there's a later one or it's too old to matter",
      latest_star_stands,
    )
    proved require kept_latest_star_stands
  }
}

pub fn State.publish(edit self, bulletin: Bulletin) {
  // Each ruling that the bulletin makes is weighed against the one that stood.
  claim every county: County, warning: Warning {
    @ruling(county, warning)
      == hear((old self).ruling(county, warning), bulletin.says(county, warning))
  }

  // **Taking effect.** A bulletin decides wherever it's the newest, so a cancellation does cancel.
  claim every county: County, warning: Warning {
    if bulletin.says(county, warning) is some(ruling) {
      @ruling(county, warning) == ruling
        or ((old self).ruling(county, warning) is some(newer) and newer.issued >= bulletin.issued)
    }
  }

  // **Other warnings.** No warning is touched unless the bulletin names it.
  claim every county: County, warning: Warning {
    @ruling(county, warning) == (old self).ruling(county, warning)
      or warning == bulletin.warning
      or (bulletin.action is :upgrade(stronger, _) and warning == stronger)
  }

  // **Other counties.** A bulletin changes nothing in a county that it doesn't name.
  claim every county: County, warning: Warning {
    if not bulletin.area.has(county) {
      @ruling(county, warning) == (old self).ruling(county, warning)
    }
  }

  // **Late bulletins.** Nothing that a newer bulletin ruled is changed, such as an early ending.
  claim every county: County, warning: Warning {
    if (old self).ruling(county, warning) is some(newer) and newer.issued > bulletin.issued {
      @ruling(county, warning) == newer
    }
  }

  // What has been canceled or upgraded stays so even in a tie.
  claim every county: County, warning: Warning {
    if (old self).ruling(county, warning) is some(ended)
        and ended.verdict is not :until(_)
        and bulletin.issued <= ended.issued {
      @ruling(county, warning) is some(ruling) and ruling.verdict is not :until(_)
    }
  }

  // **Upgrades.** Each county gets the stronger warning, unless a newer bulletin has ruled on that.
  claim if bulletin.action is :upgrade(stronger, until) {
    every county: County {
      not bulletin.area.has(county)
        or @ruling(county, stronger)?.verdict == :until(until)
        or ((old self).ruling(county, stronger) is some(newer) and newer.issued >= bulletin.issued)
    }
  }

  // **Stars.** The warning is left on air nowhere, unless a newer bulletin put it there, and every
  // other warning is as it was.
  claim if bulletin.area is :everywhere {
    every county: County, warning: Warning {
      if warning == bulletin.warning {
        @ruling(county, warning) is some(ruling)
          and ruling.issued >= bulletin.issued
          and (ruling.verdict is not :until(_) or ruling.issued > bulletin.issued)
      } else {
        @ruling(county, warning) == (old self).ruling(county, warning)
      }
    }
  }

  // No row is lost or goes back to an older ruling, which is what the store's rule asks.
  claim every key: (County, Warning) {
    if (old @rulings).get(key) is some(earlier) {
      @rulings.get(key) is some(later) and not earlier.outranks(later)
    }
  }

  match bulletin.area {
    :counties(counties) => {
      for (warning, ruling) in bulletin.rulings() { @record(warning, ruling, counties) }
    }
    :everywhere => @cancel_everywhere(bulletin.warning, bulletin.issued)
  }
}

fn State.cancel_everywhere(edit self, warning: Warning, issued: Moment) {
  claim every county: County, other: Warning {
    @ruling(county, other) == hear(
      (old self).ruling(county, other),
      if other == warning { cancellation(issued) } else { none },
    )
  }

  // This includes where it seems to be over, since the clock may yet be set back.
  @record(warning, cancellation(issued), @counties_of(warning))
  if @stars.get(warning) is some(latest) and latest >= issued { return }
  @stars.put(warning, issued)
}

fn cancellation(issued: Moment) -> Ruling { Ruling { issued, verdict: :canceled } }

fn State.record(edit self, warning: Warning, ruling: Ruling, counties: [County]) {
  claim every county: County, other: Warning {
    @ruling(county, other) == hear(
      (old self).ruling(county, other),
      if other == warning and counties.has(county) { ruling } else { none },
    )
  }

  claim identical(@stars, old @stars)

  // A row is only added or replaced where the ruling changes.
  claim every key: (County, Warning) {
    @rulings.get(key)
      == if @ruling(key.0, key.1) == (old self).ruling(key.0, key.1) {
        (old @rulings).get(key)
      } else {
        ruling
      }
  }

  // Even writing a row as it was would make its county's screens work out their boards again.
  for county in counties {
    if @ruling(county, warning) is some(standing) and not ruling.outranks(standing) { continue }
    @rulings.put((county, warning), ruling)
  }
}

// Removes up to `limit` of the rulings that are too old to matter, oldest first, and returns how
// many.
pub fn State.forget_old_rulings(edit self, now: Moment, limit: Size, keep: Size) -> Size {
  // **A wrong clock.** Whatever the time, nothing is forgotten until there are too many to keep.
  claim @rulings.size() >= min(keep, old @rulings.size())
  claim every county: County, warning: Warning {
    @ruling(county, warning) == (old self).ruling(county, warning) or old @rulings.size() > keep
  }

  claim identical(@stars, old @stars)
  claim every key: (County, Warning) {
    @rulings.get(key) == (old @rulings).get(key)
      or (@rulings.get(key) is none
        and (old @rulings).get(key) is some(removed)
        and removed.can_be_forgotten(now))
  }

  excess = @rulings.size() - keep
  if excess <= 0 { return 0 }
  oldest = @rulings.all_by(it => it.issued).limit(min(limit, excess)).to_list()
  outdated = oldest.filter(((_, ruling)) => ruling.can_be_forgotten(now))
  for (key, _) in outdated { @rulings.remove(key) }

  outdated.size
}

// The same for stars.
pub fn State.forget_old_stars(edit self, now: Moment, limit: Size, keep: Size) -> Size {
  claim @stars.size() >= min(keep, old @stars.size())
  claim identical(@rulings, old @rulings)
  claim every warning: Warning {
    @stars.get(warning) == (old @stars).get(warning)
      or (old @stars.size() > keep
        and @stars.get(warning) is none
        and (old @stars).get(warning) is some(issued)
        and cancellation(issued).can_be_forgotten(now))
  }

  excess = @stars.size() - keep
  if excess <= 0 { return 0 }
  oldest = @stars.all_by(it => it.issued).limit(min(limit, excess)).to_list()
  outdated = oldest.filter(((_, issued)) => cancellation(issued).can_be_forgotten(now))
  for (warning, _) in outdated { @stars.remove(warning) }

  outdated.size
}

// Returns whether a bulletin with this one's issue time now decides its warning in every county
// that it lists, or for a star in at least one.
pub fn State.is_dated_like_its_warning(self, bulletin: Bulletin) -> Bool {
  claim result == match bulletin.area {
    :counties(named) => every county in named {
      @ruling(county, bulletin.warning)?.issued == bulletin.issued
    }
    :everywhere => @stars.get(bulletin.warning) == bulletin.issued
      or any county: County { @ruling(county, bulletin.warning)?.issued == bulletin.issued }
  }

  (warning, issued) = (bulletin.warning, bulletin.issued)
  match bulletin.area {
    :counties(named) => named.all(county => @ruling(county, warning)?.issued == issued)

    // An earlier star decides in every county that has no ruling of its own.
    :everywhere => @stars.get(warning) == issued
      or @counties_of(warning).any(county => @ruling(county, warning)?.issued == issued)
  }
}

pub fn State.ruling_count(self) -> Size { @rulings.size() }

pub fn State.ruling(self, county: County, warning: Warning) -> Ruling? {
  @rulings.get((county, warning)) else @stars.get(warning).map(issued => cancellation(issued))
}

// Returns the counties that have a ruling of their own on this warning, in alphabetical order. It
// reads every key, since only a star needs this, and an index would slow down every bulletin.
fn State.counties_of(self, warning: Warning) -> List<County> {
  claim every county: County { result.has(county) == @rulings.has((county, warning)) }

  var counties = List<County>()
  for row in @rulings.all() {
    invariant every county: County {
      counties.has(county)
        == (@rulings.has((county, warning)) and _rest.rows_left().get((county, warning)) is none)
    }

    (county, other) = row.key()
    if other == warning { counties.push(county) }
  }

  counties
}

// These are in alphabetical order.
pub fn State.counties_in_force(self, warning: Warning, now: Moment) -> List<County> {
  claim every county: County {
    result.has(county) == (@in_force_until(county, warning, now) is not none)
  }

  @counties_of(warning).filter(county => @ruling(county, warning)?.in_force_until(now) is not none)
}

pub fn State.board(self, coverage: [County], now: Moment) -> Board {
  // **Coverage.** A board has every warning that's in force in its counties, and nothing else.
  claim every county: County, warning: Warning {
    result.get((county, warning))
      == if coverage.has(county) { @in_force_until(county, warning, now) } else { none }
  }

  var board = Board()
  for covered in coverage { @add_county(edit board, covered, now) }

  board
}

fn State.add_county(self, edit board: Board, covered: County, now: Moment) {
  claim every county: County, warning: Warning {
    board.get((county, warning))
      == if county == covered and @in_force_until(county, warning, now) is some(end) {
        end
      } else {
        (old board).get((county, warning))
      }
  }

  rows = @rulings.all_by(it => it.ends).after((covered, now)).through(covered).to_map()
  prove every key, ruling in rows { @ruling(key.0, key.1) == ruling }
  prove every key, ruling in rows {
    key.0 == covered and ruling.verdict is :until(end) and now < end
  }

  prove every warning: Warning {
    if @in_force_until(covered, warning, now) is not none { rows.has((covered, warning)) }
  }

  for key, ruling in rows {
    invariant every county: County, warning: Warning {
      board.get((county, warning))
        == if rows.has((county, warning)) and not _rest.has((county, warning)) {
          @in_force_until(county, warning, now)
        } else {
          (old board).get((county, warning))
        }
    }

    if ruling.verdict is :until(end) { board[key] = end }
  }
}

pub spec fn State.in_force_until(self, county: County, warning: Warning, now: Moment) -> Moment? {
  if @ruling(county, warning)?.verdict is some(:until(end)) and now < end { end } else { none }
}

spec fn hear(standing: Ruling?, arriving: Ruling?) -> Ruling? {
  if arriving is some(ruling) { merge(standing, ruling) } else { standing }
}

pub proof fn arrival_order_makes_no_difference(
  standing: Ruling?,
  a: Bulletin,
  b: Bulletin,
  county: County,
  warning: Warning,
) {
  spec a_says = a.says(county, warning)
  spec b_says = b.says(county, warning)
  claim hear(hear(standing, a_says), b_says) == hear(hear(standing, b_says), a_says)
}
