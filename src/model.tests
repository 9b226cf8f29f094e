// A plain model of the broker, from the lines that forecasters send to the lines that they and the
// screens read. It keeps every bulletin, and replays them in the order they were issued. It's
// written from README.md and NOTES.md, and uses none of the broker's code.

// Counties and hazards are in alphabetical order, and levels go from weakest to strongest.
pub table Place | title: Str | on_air: Str {
  adams         | "ADAMS"    | "West_Adams"
  clay          | "CLAY"     | "CLAY  CO."
  clayton       | "CLAYTON"  | "Cañón"
  st_louis      | "ST LOUIS" | "#1 ST. LOUIS"
}

pub table Hazard | title: Str {
  flash_flood    | "FLASH FLOOD"
  fog            | "FOG"
  tornado        | "TORNADO"
}

pub table Level | title: Str {
  advisory      | "ADVISORY"
  watch         | "WATCH"
  warning       | "WARNING"
  emergency     | "EMERGENCY"
}

pub type Number = Int where 1 <= it <= 2
pub data Alert { hazard: Hazard, level: Level, number: Number }

pub fn Alert.id(self) -> Text { "{@hazard.name}.{@level.name}.{@number}" }

// A time is a position in this list. Neither a date's text on the ticker nor the time of day is
// enough to put them in order. They span less than 30 days, so nothing is forgotten. The last
// column is the time in Chicago.
const times: [(Str, Str, Str); 9] = [
  ("2026-12-29T22:00:00Z", "Dec 29 22:00Z", "Dec 29 4:00 PM CST"),
  ("2026-12-30T09:00:00Z", "Dec 30 09:00Z", "Dec 30 3:00 AM CST"),
  ("2026-12-30T18:30:00Z", "Dec 30 18:30Z", "Dec 30 12:30 PM CST"),
  ("2026-12-31T06:00:00Z", "Dec 31 06:00Z", "Dec 31 12:00 AM CST"),
  ("2026-12-31T23:00:10Z", "Dec 31 23:00:10Z", "Dec 31 5:00:10 PM CST"),
  ("2027-01-01T00:00:00Z", "Jan 1 00:00Z", "Dec 31 6:00 PM CST"),
  ("2027-01-01T15:00:00Z", "Jan 1 15:00Z", "Jan 1 9:00 AM CST"),
  ("2027-01-09T15:00:00Z", "Jan 9 15:00Z", "Jan 9 9:00 AM CST"),
  ("2027-01-10T06:00:00Z", "Jan 10 06:00Z", "Jan 10 12:00 AM CST"),
]

pub type Time = Int where 0 <= it <= 8

pub fn text_of(time: Time) -> Str { times[time].0 }

// Each run draws a few warnings, and its bulletins name them by position, so that they often meet.
pub type Cast = [Alert; 3]
pub type Role = Int where 0 <= it <= 2

pub const latest_issue = 3

pub type Issued = Int where 0 <= it <= latest_issue
pub type Kind = start | extend | cancel | star | upgrade(stronger: Role)
pub data Sent { kind: Kind, role: Role, issued: Issued, until: Time, places: [Place; 2] }

pub fn Sent.line(self, cast: Cast) -> Text {
  (id, issued, until) = (cast[@role].id(), text_of(@issued), text_of(@until))
  places = "{@places[0].name},{@places[1].name}"
  match @kind {
    :start => "START {id} {issued} {until} {places}"
    :extend => "EXTEND {id} {issued} {until} {places}"
    :cancel => "CANCEL {id} {issued} {places}"
    :star => "CANCEL {id} {issued} *"
    :upgrade(stronger) => "UPGRADE {id} {cast[stronger].id()} {issued} {until} {places}"
  }
}

// A station file, which may leave out some hazards and a county. It has one channel, `local`.
pub data Listing { picks: [Hazard; 4], left_out: Place? }

// Clay's name is the start of Clayton's, which isn't covered.
pub const local_coverage: List<Place> = [:adams, :clay, :st_louis]

// These are most dangerous first.
fn Listing.hazards(self) -> List<Hazard> { Set.of(@picks).keys() }

pub fn Listing.text(self) -> Text {
  covered = local_coverage.filter(place => place != @left_out)
  var text = "CHANNEL local America/Chicago {covered.map(place => place.name).join(",")}\n"
  for hazard in @hazards() { text.add("HAZARD {hazard.name}\n") }
  for place in Place.all.reversed() {
    if place != @left_out { text.add("COUNTY {place.name} {place.on_air}\n") }
  }

  text
}

type Fate = lasts(Time) | canceled | upgraded

// What one bulletin said about one warning in one county.
data Entry { place: Place, alert: Alert, issued: Time, fate: Fate }

// At the same instant, the last of these has the last word.
fn Entry.turn(self) -> (Int, Int, Int) {
  match @fate {
    :lasts(until) => (@issued, 0, until)
    :canceled => (@issued, 1, 0)
    :upgraded => (@issued, 2, 0)
  }
}

// The ending time of each warning that a screen shows.
pub type Picture = Map<(Place, Alert), Time>

pub type Model {
  cast: Cast,
  pub now: Time = latest_issue,
  pub file: Listing? = none,
  history: List<Entry> = [],
  stars: List<(Alert, Time)> = [],  // These also rule in all the counties that no test names.
}

pub fn Model.new(cast: Cast) -> Model { Model { cast } }

fn Model.replay(self) -> Map<(Place, Alert), Entry> {
  var last_words = Map<(Place, Alert), Entry>()
  for entry in @history.sorted_by(entry => entry.turn()) {
    last_words[(entry.place, entry.alert)] = entry
  }

  last_words
}

fn Model.latest_star(self, alert: Alert) -> Time? {
  @stars.filter(star => star.0 == alert).map(star => star.1).max()
}

// Returns whether the same bulletins decide every warning in every county.
pub fn Model.rules_as(self, other: Model) -> Bool {
  @replay() == other.replay()
    and @cast.all(alert => @latest_star(alert) == other.latest_star(alert))
}

pub fn Model.picture(self, coverage: [Place]) -> Picture {
  var picture = Picture()
  for key, entry in @replay() {
    if coverage.has(entry.place) and entry.fate is :lasts(until) and until > @now {
      picture[key] = until
    }
  }

  picture
}

// Returns those of the counties that a screen may ask for.
pub fn Model.listed(self, places: [Place]) -> List<Place> {
  places.filter(place => place != @file?.left_out)
}

fn Model.typos(self, sent: Sent) -> List<Text> {
  file = @file else return []
  named: List<Role> = match sent.kind {
    :start | :extend => [sent.role]
    :upgrade(stronger) => [sent.role, stronger]
    :cancel | :star => return []
  }

  var typos = Set<Text>()
  for role in named {
    if not file.picks.has(@cast[role].hazard) { typos.add(@cast[role].hazard.name) }
  }

  for place in sent.places {
    if place == file.left_out { typos.add(place.name) }
  }

  typos.keys().sorted()
}

fn Model.is_upgrade(self, from: Alert, to: Alert) -> Bool {
  file = @file else return Int(to.level) > Int(from.level)
  if (to.level, to.hazard) == (from.level, from.hazard) { return false }
  first_listed = file.hazards().first_where(hazard => hazard == from.hazard or hazard == to.hazard)
  Int(to.level) >= Int(from.level) and first_listed == to.hazard
}

fn Model.cancels_what_decides(self, sent: Sent) -> Bool {
  alert = @cast[sent.role]
  matching = Place.all.filter(place => @replay().get((place, alert))?.issued == sent.issued)
  match sent.kind {
    :cancel => sent.places.all(place => matching.has(place))
    :star => not matching.is_empty() or @latest_star(alert) == sent.issued
    :start | :extend | :upgrade(_) => false
  }
}

// Returns the forecaster's reply.
pub fn Model.publish(edit self, sent: Sent) -> Text {
  alert = @cast[sent.role]
  typos = @typos(sent)
  if not typos.is_empty() { return "ERR unlisted {typos.join(",")}" }
  if sent.kind is not :cancel | :star and sent.until <= sent.issued { return "ERR ending" }
  if sent.kind is :upgrade(stronger) and not @is_upgrade(alert, @cast[stronger]) {
    return "ERR weaker"
  }

  if sent.issued > @now and not @cancels_what_decides(sent) { return "ERR future" }
  fates: List<(Alert, Fate)> = match sent.kind {
    :start | :extend => [(alert, :lasts(sent.until))]
    :cancel => [(alert, :canceled)]
    :star => return @cancel_everywhere(alert, sent.issued)
    :upgrade(stronger) => [(alert, :upgraded), (@cast[stronger], :lasts(sent.until))]
  }

  var changed = List<Text>(), unchanged = List<Text>(), late = List<Text>()
  for place in Place.all.filter(place => sent.places.has(place)) {
    before = @picture([place])
    entries = fates.map(((named, fate)) => Entry { place, alert: named, issued: sent.issued, fate })
    @history.extend(entries)
    is_overruled = entries.any(entry => @replay()[(place, entry.alert)] != entry)
    if is_overruled { late.push(place.name) }
    if @picture([place]) != before {
      changed.push(place.name)
    } else if not is_overruled {
      unchanged.push(place.name)
    }
  }

  "OK{part("changed", changed)}{part("unchanged", unchanged)}{part("late", late)}"
}

fn Model.cancel_everywhere(edit self, alert: Alert, issued: Time) -> Text {
  before = @picture(Place.all)
  @stars.push((alert, issued))
  for place in Place.all {
    @history.push(Entry { place, alert, issued, fate: :canceled })
  }

  after = @picture(Place.all)

  warned = Place.all.filter(place => before.has((place, alert)))
  if warned.is_empty() { return "OK unchanged=*" }
  changed = warned.filter(place => not after.has((place, alert))).map(place => copy place.name)
  late = warned.filter(place => after.has((place, alert))).map(place => copy place.name)
  "OK{part("changed", changed)}{part("late", late)}"
}

fn part(word: Str, places: [Text]) -> Text {
  if places.is_empty() { "" } else { " {word}={places.join(",")}" }
}

// Checks all the lines of an update, for a screen that showed `before`.
pub fn Model.expect_update(
  self,
  coverage: [Place],
  before: Picture,
  lines: [Text],
  is_channel: Bool = false,
) {
  after = @picture(coverage)
  var shows = List<Text>(), drops = List<Text>()
  for (place, alert), until in after {
    if before.get((place, alert)) == until { continue }
    shows.push("SHOW {place.name} {alert.id()} {text_of(until)}")
  }

  for (place, alert), _ in before {
    if after.has((place, alert)) { continue }
    reason = match @replay()[(place, alert)].fate {
      :lasts(_) => "expired"
      :canceled => "canceled"
      :upgraded => "upgraded"
    }

    drops.push("DROP {place.name} {alert.id()} {reason}")
  }

  // Every SHOW comes before any DROP. README.md promises no order among either.
  expect lines.size == shows.size + drops.size + 1
  expect lines[..shows.size].sorted() == shows.sorted()
  expect lines[shows.size..lines.size - 1].sorted() == drops.sorted()
  if is_channel and @file is some(file) {
    expect lines.last() == "TICKER {channel_ticker(after, file)}"
  } else {
    expect lines.last() == "TICKER {ticker(after)}"
  }
}

pub fn ticker(picture: Picture) -> Text {
  var groups = List<Text>()
  for level in Level.all.reversed() {
    for hazard in Hazard.all {
      for time in 0..=8 {
        places = Place.all.filter(place => picture.any(((warned, alert), until) => {
          warned == place and alert.level == level and alert.hazard == hazard and until == time
        }))

        if places.is_empty() { continue }
        titles = places.map(place => place.title).join(", ")
        groups.push("{hazard.title} {level.title} until {times[time].1}: {titles}")
      }
    }
  }

  if groups.is_empty() { "NO WARNINGS IN FORCE" } else { groups.join(" | ") }
}

pub fn channel_ticker(picture: Picture, file: Listing) -> Text {
  var groups = List<Text>()
  for level in Level.all.reversed() {
    for hazard in file.hazards() + Hazard.all.filter(other => not file.picks.has(other)) {
      for time in 0..=8 {
        places = Place.all.filter(place => last_end(picture, place, hazard, level) == time)
        if places.is_empty() { continue }
        titles = places.map(place => place.on_air).join(", ")
        groups.push("{hazard.title} {level.title} until {times[time].2}: {titles}")
      }
    }
  }

  if groups.is_empty() { "NO WARNINGS IN FORCE" } else { groups.join(" | ") }
}

fn last_end(picture: Picture, place: Place, hazard: Hazard, level: Level) -> Time? {
  [1, 2].filter_map(number => picture.get((place, Alert { hazard, level, number }))).max()
}
