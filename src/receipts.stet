// Tells a forecaster what a bulletin did in each county, so that one that was late, or that
// canceled the wrong number, doesn't pass for a success.
import ./bulletins { Bulletin }
import ./names { County, Warning }
import ./rulings { merge }
import ./state { State }

type Effect =
  | changed    // What's in force is different now.
  | unchanged  // What's in force is as it was.
  | late       // Another bulletin overrules this one, or one half of this upgrade.

// Returns a line such as `OK changed=adams,boone late=clay`. Call it before publishing.
pub fn receipt(before: State, bulletin: Bulletin, now: Moment) -> Text {
  reported = counties_to_report(before, bulletin, now)
  if reported.is_empty() { return "OK unchanged=*" }

  counties_by_effect = reported.group_by(county => effect_in(county, before, bulletin, now))
  var line = "OK"
  for effect in Effect.all {
    counties = counties_by_effect.get(effect) else continue
    line.add(" {effect.name}={counties.join(",")}")
  }

  line
}

fn counties_to_report(before: State, bulletin: Bulletin, now: Moment) -> List<County> {
  claim every county: County {
    result.has(county) == match bulletin.area {
      :counties(named) => named.has(county)
      :everywhere => before.in_force_until(county, bulletin.warning, now) is not none
    }
  }

  match bulletin.area {
    :counties(named) => named
    :everywhere => before.counties_in_force(bulletin.warning, now)
  }
}

fn effect_in(county: County, before: State, bulletin: Bulletin, now: Moment) -> Effect {
  spec made = bulletin.rulings()
  claim (result is :late) == made.any(
    ((warning, arriving)) => merge(before.ruling(county, warning), arriving) != arriving
  )
  claim result is :late
    or (result is :changed) == made.any(
      ((warning, arriving)) => before.in_force_until(county, warning, now)
        != arriving.in_force_until(now)
    )

  var effect = Effect.unchanged
  for (warning, arriving) in bulletin.rulings() {
    standing = before.ruling(county, warning)
    if merge(standing, arriving) != arriving { return :late }
    if standing?.in_force_until(now) != arriving.in_force_until(now) { effect = :changed }
  }

  effect
}

// **The reply is true.** It's worked out beforehand, so this compares it with what publishing does.
// Nothing calls it.
pub fn effect_is_what_happens(
  edit state: State,
  bulletin: Bulletin,
  county: County,
  now: Moment,
) -> ProofOnly<Bool> {
  claim result

  if not bulletin.area.has(county) { return proof_only(true) }
  before = copy state
  effect = effect_in(county, before, bulletin, now)
  state.publish(bulletin)

  spec stands_whole = every warning: Warning {
    if bulletin.says(county, warning) is some(ruling) { state.ruling(county, warning) == ruling }
  }

  spec is_as_it_was = every warning: Warning {
    state.in_force_until(county, warning, now) == before.in_force_until(county, warning, now)
  }

  proof_only(
    (effect is :changed) == (not is_as_it_was)
      and (effect is :late) == (not stands_whole)
      and (effect is :unchanged) == (stands_whole and is_as_it_was)
  )
}

// **A star's reply hides nothing.** It says `changed` for just the counties where the warning has
// gone off the air, and `late` for just those where it's still on. Nothing calls this either.
pub fn star_reports_what_is_on_air(
  edit state: State,
  bulletin: Bulletin,
  county: County,
  now: Moment,
) -> ProofOnly<Bool> {
  claim result

  if bulletin.area is not :everywhere { return proof_only(true) }
  before = copy state
  is_reported = counties_to_report(before, bulletin, now).has(county)
  effect = effect_in(county, before, bulletin, now)
  state.publish(bulletin)

  spec was_on_air = before.in_force_until(county, bulletin.warning, now) is not none
  spec is_on_air = state.in_force_until(county, bulletin.warning, now) is not none
  proof_only(
    (is_reported and effect is :changed) == (was_on_air and not is_on_air)
      and (is_reported and effect is :late) == is_on_air
      and not (is_reported and effect is :unchanged)
  )
}
