// What a forecaster publishes.
import ./names { County, Warning }
import ./rejection { Rejection }
import ./rulings { Ruling, max_duration }
import ./station { Station, is_listed_before }

// A start and an extension are both `:in_force`, since either may be the first to arrive.
pub type Action = in_force(until: Moment) | cancel | upgrade(stronger: Warning, until: Moment)

fn Action.until(self) -> Moment? {
  match self {
    :in_force(until) | :upgrade(_, until) => until
    :cancel => none
  }
}

// `:everywhere` is written as a star, and means every county, even one that nobody has named yet.
pub type Area = counties(List<County>) | everywhere

pub fn Area.has(self, county: County) -> Bool {
  match self {
    :counties(named) => named.has(county)
    :everywhere => true
  }
}

pub type Bulletin {
  pub readonly warning: Warning,
  pub readonly issued: Moment,
  pub readonly action: Action,
  pub readonly area: Area,
}
  claim if @area is :everywhere { @action is :cancel }
  claim if @action.until() is some(until) { until <= @issued + max_duration }

  // An upgrade never lowers the level, and only keeps it for another hazard.
  claim if @action is :upgrade(stronger, _) {
    stronger.level > @warning.level
      or (stronger.level == @warning.level and stronger.hazard != @warning.hazard)
  }

pub fn Bulletin.new(
  warning: Warning,
  issued: Moment,
  action: Action,
  area: Area,
  station: Station? = none,
) -> Bulletin {
  // A bulletin is refused for just these reasons, and is otherwise taken as it was written.
  claim succeeds == match action {
    :in_force(until) => 0s < until - issued <= 24h * 30
      and area is :counties(counties)
      and is_listed(station, warning, counties)
    :cancel => true
    :upgrade(stronger, until) => 0s < until - issued <= 24h * 30
      and area is :counties(counties)
      and is_listed(station, warning, counties)
      and is_listed(station, stronger, counties)
      and raises(station, warning, stronger)
  }

  claim if succeeds and station is some(listed) { result.keeps_to(listed) }

  claim if succeeds {
    result.warning == warning
      and result.issued == issued
      and result.action == action
      and result.area == area
  }

  if area is :everywhere and action is not :cancel { fail Rejection.county }

  if station is some(listed) and area is :counties(counties) {
    match action {
      :in_force(_) => listed.refuse_unlisted([warning.hazard], counties)
      :upgrade(stronger, _) => listed.refuse_unlisted([warning.hazard, stronger.hazard], counties)
      :cancel => {}  // A warning from before the file was edited has to be ended somehow.
    }
  }

  if action.until() is some(until) and not (issued < until <= issued + max_duration) {
    fail Rejection.ending
  }

  if action is :upgrade(stronger, _) and not is_stronger(stronger, warning, station) {
    fail Rejection.weaker
  }

  Bulletin { warning, issued, action, area }
}

// Without a station file, no hazard is more dangerous than another.
fn is_stronger(stronger: Warning, weaker: Warning, file: Station?) -> Bool {
  level_gain = stronger.level - weaker.level
  danger_gain = if file is some(listed) {
    station.rank(listed.hazards, weaker.hazard) - station.rank(listed.hazards, stronger.hazard)
  } else {
    0
  }

  level_gain >= 0 and danger_gain >= 0 and (level_gain > 0 or danger_gain > 0)
}

spec fn raises(station: Station?, from: Warning, to: Warning) -> Bool {
  listed = station else return to.level > from.level
  if to.hazard == from.hazard { return to.level > from.level }
  to.level >= from.level and is_listed_before(listed.hazards, to.hazard, from.hazard)
}

// **The harm.** Nothing is put in force where no screen could see it or under a misspelled hazard,
// and no upgrade makes things look safer than they did.
pub spec fn Bulletin.keeps_to(self, station: Station) -> Bool {
  if @action is :upgrade(stronger, _)
      and (stronger.level < @warning.level
        or is_listed_before(station.hazards, @warning.hazard, stronger.hazard)) {
    return false
  }

  every county: County, warning: Warning {
    if @says(county, warning)?.verdict is some(:until(_)) {
      station.on_air_names.has(county) and station.hazards.has(warning.hazard)
    }
  }
}

spec fn is_listed(station: Station?, warning: Warning, counties: [County]) -> Bool {
  listed = station else return true
  listed.hazards.has(warning.hazard) and counties.all(county => listed.on_air_names.has(county))
}

// What this bulletin rules in each of its counties.
pub fn Bulletin.rulings(self) -> List<(Warning, Ruling)> {
  claim every county: County {
    if @area.has(county) {
      every pair in result { @says(county, pair.0) == pair.1 }
    }
  }

  claim every county: County, warning: Warning {
    if @says(county, warning) is some(ruling) { result.has((warning, ruling)) }
  }

  issued = @issued
  match @action {
    :in_force(until) => [(@warning, Ruling { issued, verdict: :until(until) })]
    :cancel => [(@warning, Ruling { issued, verdict: :canceled })]
    :upgrade(stronger, until) => [
      (@warning, Ruling { issued, verdict: :upgraded }),
      (stronger, Ruling { issued, verdict: :until(until) }),
    ]
  }
}

// The same for proofs, of any one warning in any one county.
pub spec fn Bulletin.says(self, county: County, warning: Warning) -> Ruling? {
  if not @area.has(county) { return none }
  issued = @issued
  match @action {
    :in_force(until) if warning == @warning => Ruling { issued, verdict: :until(until) }
    :cancel if warning == @warning => Ruling { issued, verdict: :canceled }
    :upgrade(_, _) if warning == @warning => Ruling { issued, verdict: :upgraded }
    :upgrade(stronger, until) if warning == stronger => Ruling { issued, verdict: :until(until) }
    else => none
  }
}
