// Writes a board as one line for viewers, such as
// `TORNADO WARNING until Jan 9 15:00Z: ADAMS, BOONE | FLOOD WATCH until Jan 9 18:30Z: CLAY`.
// A channel's is ready to go on air, as in `TORNADO WARNING until Jan 9 9:00 AM CST: ST. LOUIS`.
import time
import zone { Zone }
import ./boards { Board }
import ./names { County, Level, Name, Warning }
import ./station { Channel, Hazards, is_listed_before }

// What a viewer reads before a group of counties. It leaves out the warning's number.
data Heading { level: Level, hazard: Name, until: Moment }

data Group { heading: Heading, counties: List<County> }

// What a channel's ticker mentions just once.
data Kind { county: County, hazard: Name, level: Level }

const all_clear = "NO WARNINGS IN FORCE"

pub fn line(board: Board) -> Text {
  // No hazard is ranked here, so they're all in alphabetical order.
  claim before groups_in_order(grouped, hazards) {
    identical(grouped, board) and hazards.is_empty()
  }

  join(groups_in_order(board, hazards: []).map(describe))
}

pub fn channel_line(board: Board, channel: Channel) -> Text {
  join(channel_groups(board, channel.hazards).map(entry => describe_on_air(entry, channel)))
}

fn join(groups: [Text]) -> Text {
  if groups.is_empty() { all_clear } else { groups.join(" | ") }
}

fn channel_groups(board: Board, hazards: Hazards) -> List<Group> {
  // **No early all-clear.** Each warning's county is named, for at least as long as it lasts. That
  // holds whether or not its hazard is listed.
  claim every key, until in board {
    any entry in result {
      entry.heading.level == key.1.level
        and entry.heading.hazard == key.1.hazard
        and entry.heading.until >= until
        and entry.counties.has(key.0)
    }
  }

  // **Nothing extra.** Every group has a county, and each of its counties has such a warning.
  claim every entry in result { not entry.counties.is_empty() }
  claim every entry in result {
    every county in entry.counties { is_warned(board, county, entry.heading) }
  }

  // **Once.** No county is in two groups of one hazard and level, or twice in one group.
  claim every j in 0..result.size {
    every i in 0..j {
      result[i].heading.level != result[j].heading.level
        or result[i].heading.hazard != result[j].heading.hazard
        or every county in result[i].counties { not result[j].counties.has(county) }
    }
  }

  claim every entry in result { entry.counties.strictly_sorted((a, b) => a < b) }
  claim every j in 0..result.size {
    every i in 0..j { comes_before(result[i].heading, result[j].heading, hazards) }
  }

  groups_in_order(last_to_end(board), hazards)
}

// Leaves out each warning that's outlasted by another of its hazard and level in its county.
fn last_to_end(board: Board) -> Board {
  claim every key, until in result { board.get(key) == until }
  claim every key, until in board {
    any kept, end in result { kind_of(kept) == kind_of(key) and end >= until }
  }

  claim every key, until in result {
    every other, end in result { kind_of(other) != kind_of(key) or end == until }
  }

  ends = last_ends(board)
  var lasting = board
  lasting.retain((key, until) => ends.get(kind_of(key)) == until)
  lasting
}

fn last_ends(board: Board) -> Map<Kind, Moment> {
  claim every key, until in board { result.get(kind_of(key)) is some(end) and end >= until }
  claim every kind, end in result {
    any key, until in board { kind_of(key) == kind and until == end }
  }

  var ends = Map<Kind, Moment>()
  for key, until in board {
    kind = kind_of(key)
    ends[kind] = max(ends.get(kind) else until, until)
  }

  ends
}

fn kind_of(key: (County, Warning)) -> Kind {
  Kind { county: key.0, hazard: key.1.hazard, level: key.1.level }
}

fn groups_in_order(board: Board, hazards: Hazards) -> List<Group> {
  // **Nothing missing.** Each warning's county is under its level, hazard and ending time.
  claim every key, until in board {
    any entry in result {
      describes(entry.heading, key.1, until) and entry.counties.has(key.0)
    }
  }

  // **Nothing extra.** Every group has a county, and each of its counties has such a warning.
  claim every entry in result { not entry.counties.is_empty() }
  claim every entry in result {
    every county in entry.counties { is_warned(board, county, entry.heading) }
  }

  // **In order, and once.** No heading is repeated, and nor is a county under one heading.
  claim every j in 0..result.size {
    every i in 0..j { comes_before(result[i].heading, result[j].heading, hazards) }
  }

  claim every entry in result { entry.counties.strictly_sorted((a, b) => a < b) }

  var groups = group(board).entry_list().map(entry => {
    Group { heading: entry.key, counties: entry.value.keys().sorted() }
  })

  groups.sort_by(
    entry => (
      -entry.heading.level,
      station.rank(hazards, entry.heading.hazard),
      entry.heading.hazard[..],
      entry.heading.until,
    )
  )
  groups
}

spec fn describes(heading: Heading, warning: Warning, until: Moment) -> Bool {
  heading.level == warning.level and heading.hazard == warning.hazard and heading.until == until
}

spec fn is_warned(board: Board, county: County, heading: Heading) -> Bool {
  any key, until in board { key.0 == county and describes(heading, key.1, until) }
}

// The strongest warnings come first, and then the most dangerous. Hazards that aren't listed follow
// in alphabetical order, which is all of them on SUBSCRIBE's ticker.
spec fn comes_before(a: Heading, b: Heading, hazards: Hazards) -> Bool {
  if a.level != b.level { return a.level > b.level }
  if a.hazard == b.hazard { return a.until < b.until }
  if hazards.has(b.hazard) { return is_listed_before(hazards, a.hazard, b.hazard) }
  hazards.has(a.hazard) or a.hazard < b.hazard
}

fn heading_of(warning: Warning, until: Moment) -> Heading {
  Heading { level: warning.level, hazard: warning.hazard, until }
}

fn group(board: Board) -> Map<Heading, Set<County>> {
  // **Grouping.** A county is under a heading exactly when it has such a warning, ending then.
  claim every key, until in board { lists(result, heading_of(key.1, until), key.0) }
  claim every heading: Heading, county: County {
    if lists(result, heading, county) { is_warned(board, county, heading) }
  }

  claim every _, counties in result { not counties.is_empty() }

  var groups = Map<Heading, Set<County>>()
  for (county, warning), until in board {
    groups.get_or_insert(heading_of(warning, until), Set()).add(county)
  }

  groups
}

spec fn lists(groups: Map<Heading, Set<County>>, heading: Heading, county: County) -> Bool {
  groups.get(heading) is some(counties) and counties.has(county)
}

fn describe(entry: Group) -> Text {
  places = for_viewers(entry.counties.join(", "))
  "{entry.heading.title()} until {short_time(entry.heading.until)}: {places}"
}

fn describe_on_air(entry: Group, channel: Channel) -> Text {
  places = entry.counties.map(county => copy channel.on_air_names[county]).join(", ")
  "{entry.heading.title()} until {local_time(entry.heading.until, channel.zone)}: {places}"
}

fn Heading.title(self) -> Text { for_viewers("{@hazard} {names.level_name(@level)}") }

fn for_viewers(words: Str) -> Text { words.replace("_", " ").upper_ascii() }

// This has seconds only if they aren't zero, so two different times in a year never read alike.
fn short_time(moment: Moment) -> Text {
  date = time.date(moment)
  full = time.format(moment)  // as in 2027-01-09T15:00:00.000Z
  clock = full[11..].trim_suffix("Z").trim_suffix(".000").trim_suffix(":00")
  "{time.month_names[date.month - 1][..3]} {date.day} {clock}Z"
}

// The zone's abbreviation tells apart the two hours that read alike when the clocks go back.
fn local_time(moment: Moment, time_zone: Zone) -> Text {
  date_and_clock = time_zone.format("%b %-d %-I:%M:%S%.f", moment)
  "{date_and_clock.trim_suffix(":00")} {time_zone.format("%p %Z", moment)}"
}
