// Tells a forecaster what a bulletin did in each county, so that one that was late, or that
// canceled the wrong number, doesn't pass for a success.
import ./bulletins { Bulletin }
import ./names { County, Warning }
import ./rulings { merge }
import ./state { State }

type Effect =
  | changed    // What's in force is different now.
  | unchanged  // What's in force is as it was, and nothing overrules this bulletin.
  | late       // Another bulletin overrules this one, or one half of this upgrade.

// What a bulletin did in one county. An upgrade has two halves, so it may be both changed and late.
data Outcome { is_changed: Bool = false, is_late: Bool = false }

fn Outcome.has(self, effect: Effect) -> Bool {
  match effect {
    :changed => @is_changed
    :unchanged => not @is_changed and not @is_late
    :late => @is_late
  }
}

// Returns a line such as `OK changed=adams,boone late=clay`. Call it before publishing.
pub fn receipt(before: State, bulletin: Bulletin, now: Moment) -> Text {
  reported = counties_to_report(before, bulletin, now)
  if reported.is_empty() { return "OK unchanged=*" }

  outcomes = reported.map(county => (county, outcome_in(county, before, bulletin, now)))
  var line = "OK"
  for effect in Effect.all {
    counties = outcomes.filter_map(((county, outcome)) => if outcome.has(effect) {
      county[..]
    } else {
      none
    })

    if not counties.is_empty() { line.add(" {effect.name}={counties.join(",")}") }
  }

  line
}

fn counties_to_report(before: State, bulletin: Bulletin, now: Moment) -> List<County> {
  claim every county: County {
    result.has(county) == match bulletin.area {
      :counties(named) => named.has(county)
      :everywhere => before.in_force_until(county, bulletin.warning, now) is not none
    }
  }

  match bulletin.area {
    :counties(named) => named
    :everywhere => before.counties_in_force(bulletin.warning, now)
  }
}

fn outcome_in(county: County, before: State, bulletin: Bulletin, now: Moment) -> Outcome {
  spec made = bulletin.rulings()
  claim result.is_late == made.any(
    ((warning, arriving)) => merge(before.ruling(county, warning), arriving) != arriving
  )
  claim result.is_changed == made.any(
    ((warning, arriving)) => merge(before.ruling(county, warning), arriving) == arriving
      and before.in_force_until(county, warning, now) != arriving.in_force_until(now)
  )

  var outcome = Outcome {}
  for (warning, arriving) in bulletin.rulings() {
    standing = before.ruling(county, warning)
    if merge(standing, arriving) != arriving {
      outcome.is_late = true
    } else if standing?.in_force_until(now) != arriving.in_force_until(now) {
      outcome.is_changed = true
    }
  }

  outcome
}

// **The reply is true.** It's worked out beforehand, so this compares it with what publishing does.
// Nothing calls it.
pub fn outcome_is_what_happens(
  edit state: State,
  bulletin: Bulletin,
  county: County,
  now: Moment,
) -> ProofOnly<Bool> {
  claim result

  if not bulletin.area.has(county) { return proof_only(true) }
  before = copy state
  outcome = outcome_in(county, before, bulletin, now)
  state.publish(bulletin)

  spec stands_whole = every warning: Warning {
    if bulletin.says(county, warning) is some(ruling) { state.ruling(county, warning) == ruling }
  }

  spec is_as_it_was = every warning: Warning {
    state.in_force_until(county, warning, now) == before.in_force_until(county, warning, now)
  }

  proof_only(
    outcome.has(:changed) == (not is_as_it_was)
      and outcome.has(:late) == (not stands_whole)
      and outcome.has(:unchanged) == (stands_whole and is_as_it_was)
  )
}

// **A star's reply hides nothing.** It says `changed` for just the counties where the warning has
// gone off the air, and `late` for just those where it's still on. Nothing calls this either.
pub fn star_reports_what_is_on_air(
  edit state: State,
  bulletin: Bulletin,
  county: County,
  now: Moment,
) -> ProofOnly<Bool> {
  claim result

  if bulletin.area is not :everywhere { return proof_only(true) }
  before = copy state
  is_reported = counties_to_report(before, bulletin, now).has(county)
  outcome = outcome_in(county, before, bulletin, now)
  state.publish(bulletin)

  spec was_on_air = before.in_force_until(county, bulletin.warning, now) is not none
  spec is_on_air = state.in_force_until(county, bulletin.warning, now) is not none
  proof_only(
    (is_reported and outcome.has(:changed)) == (was_on_air and not is_on_air)
      and (is_reported and outcome.has(:late)) == is_on_air
      and not (is_reported and outcome.has(:unchanged))
  )
}
