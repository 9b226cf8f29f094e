// The saved data: where each warning stands in each county. This file has the tables, the store's
// rules and the lookups that its parts share.
part state/publishing, state/forgetting, state/in_force

import server/saved_state
import server/store
import ./boards { Board }
import ./bulletins { Bulletin }
import ./names { County, Warning }
import ./rulings { Ruling, merge }

// Only a CANCEL may take the store past the first of these, so that a full store doesn't keep a
// warning on air. `acceptance.accept` enforces both, and the table's own limit only backs it up.
const max_rulings_without_cancels = 250_000
const max_rulings_with_cancels = 260_000

// How many rulings this bulletin may take the store up to.
pub fn ruling_limit(bulletin: Bulletin) -> Int {
  if bulletin.action is :cancel { max_rulings_with_cancels } else { max_rulings_without_cancels }
}

// With `ends`, drawing a board doesn't have to read the county's past warnings.
data RulingIndexes { ends: store.Index<(County, Moment)>, issued: store.Index<Moment> }

RulingIndexes is store.Indexes<(County, Warning), Ruling> {
  fn add_keys(edit self, key: (County, Warning), ruling: Ruling) {
    @issued.add(ruling.issued)
    if ruling.verdict is :until(end) { @ends.add((key.0, end)) }
  }
}

data StarIndexes { issued: store.Index<Moment> }

StarIndexes is store.Indexes<Warning, Moment> {
  fn add_keys(edit self, _warning: Warning, issued: Moment) { @issued.add(issued) }
}

pub type State {
  // README.md calls each of these rows a "pair", of a county and a warning.
  rulings: store.Table<(County, Warning), Ruling, store.InMemory, RulingIndexes> =
    store.Table(max_rows: max_rulings_with_cancels),

  // When each warning was last canceled everywhere, by a star. That's the ruling in every county
  // that has none of its own, so a late bulletin can't take the warning to a new one.
  stars: store.Table<Warning, Moment, store.InMemory, StarIndexes> = store.Table(),
}

pub fn State.new() -> State { State {} }

pub State is store.Tables

pub const database = saved_state.Database<State>.new()

pub State is saved_state.Stored {
  fn rules(before: State, after: State, edit tx: saved_state.Tx) {
    newest_stands = after.rulings.all_changes(
      before.rulings,
      (_, earlier, later) => match (earlier, later) {
        (none, _) => true
        (some(replaced), some(ruling)) => not replaced.outranks(ruling)
        (some(removed), none) => removed.can_be_forgotten(tx.now)
      },
    )
    kept_newest_stands =
      tx.keeps_rule("a ruling stands until it's outranked or too old to matter", newest_stands)
    proved require kept_newest_stands

    latest_star_stands = after.stars.all_changes(
      before.stars,
      (_, earlier, later) => match (earlier, later) {
        (none, _) => true
        (some(replaced), some(issued)) => replaced <= issued
        (some(removed), none) => cancellation(removed).can_be_forgotten(tx.now)
      },
    )
    kept_latest_star_stands = tx.keeps_rule(
      "a star stands until there's a later one or it's too old to matter",
      latest_star_stands,
    )
    proved require kept_latest_star_stands
  }
}

pub fn State.ruling_count(self) -> Size { @rulings.size() }

pub fn State.ruling(self, county: County, warning: Warning) -> Ruling? {
  @rulings.get((county, warning)) else @stars.get(warning).map(issued => cancellation(issued))
}

fn cancellation(issued: Moment) -> Ruling { Ruling { issued, verdict: :canceled } }

// Returns the counties that have a ruling of their own on this warning, in alphabetical order. It
// reads every key, since only a star needs this, and an index would slow down every bulletin.
fn State.counties_of(self, warning: Warning) -> List<County> {
  claim every county: County { result.has(county) == @rulings.has((county, warning)) }

  var counties = List<County>()
  for row in @rulings.all() {
    invariant every county: County {
      counties.has(county)
        == (@rulings.has((county, warning)) and _rest.rows_left().get((county, warning)) is none)
    }

    (county, other) = row.key()
    if other == warning { counties.push(county) }
  }

  counties
}

// Returns whether a bulletin with this one's issue time now decides its warning in every county
// that it lists, or for a star in at least one.
pub fn State.is_dated_like_its_warning(self, bulletin: Bulletin) -> Bool {
  claim result == match bulletin.area {
    :counties(named) => every county in named {
      @ruling(county, bulletin.warning)?.issued == bulletin.issued
    }
    :everywhere => @stars.get(bulletin.warning) == bulletin.issued
      or any county: County { @ruling(county, bulletin.warning)?.issued == bulletin.issued }
  }

  (warning, issued) = (bulletin.warning, bulletin.issued)
  match bulletin.area {
    :counties(named) => named.all(county => @ruling(county, warning)?.issued == issued)

    // An earlier star decides in every county that has no ruling of its own.
    :everywhere => @stars.get(warning) == issued
      or @counties_of(warning).any(county => @ruling(county, warning)?.issued == issued)
  }
}
