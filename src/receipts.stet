// Tells a forecaster what a bulletin did in each county, so that one that was late, or that
// canceled the wrong number, doesn't pass for a success.
import ./bulletins { Bulletin }
import ./names { County }
import ./rulings { merge }
import ./state { State }

type Effect =
  | changed    // What's in force is different now.
  | unchanged  // What's in force is as it was.
  | late       // Another bulletin overrules this one, or one half of this upgrade.

// Returns a line such as `OK changed=adams,boone late=clay`. Call it before publishing.
pub fn receipt(before: State, bulletin: Bulletin, now: Moment) -> Text {
  counties_by_effect =
    bulletin.counties.group_by(county => effect_in(county, before, bulletin, now))
  var line = "OK"
  for effect in Effect.all {
    counties = counties_by_effect.get(effect) else continue
    line.add(" {effect.name}={counties.join(",")}")
  }

  line
}

fn effect_in(county: County, before: State, bulletin: Bulletin, now: Moment) -> Effect {
  var effect = Effect.unchanged
  for (warning, arriving) in bulletin.rulings() {
    standing = before.ruling(county, warning)
    if merge(standing, arriving) != arriving { return :late }
    if standing?.in_force_until(now) != arriving.in_force_until(now) { effect = :changed }
  }

  effect
}
