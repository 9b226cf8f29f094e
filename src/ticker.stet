// Writes a board as one line for viewers, such as
// `TORNADO WARNING until Jan 9 15:00Z: ADAMS, BOONE | FLOOD WATCH until Jan 9 18:30Z: CLAY`.
import time
import ./boards { Board }
import ./names { County, Level, Name, Warning }

// What a viewer reads before a group of counties. It leaves out the warning's number.
data Heading { level: Level, hazard: Name, until: Moment }

data Group { heading: Heading, counties: List<County> }

const all_clear = "NO WARNINGS IN FORCE"

pub fn line(board: Board) -> Text {
  groups = groups_in_order(board)
  if groups.is_empty() { all_clear } else { groups.map(describe).join(" | ") }
}

fn groups_in_order(board: Board) -> List<Group> {
  // **Nothing missing.** Each warning's county is under its level, hazard and ending time.
  claim every key, until in board {
    any entry in result {
      describes(entry.heading, key.1, until) and entry.counties.has(key.0)
    }
  }

  // **Nothing extra.** Every group has a county, and each of its counties has such a warning.
  claim every entry in result { not entry.counties.is_empty() }
  claim every entry in result {
    every county in entry.counties { is_warned(board, county, entry.heading) }
  }

  // **In order, and once.** No heading is repeated, and nor is a county under one heading.
  claim every j in 0..result.size {
    every i in 0..j { comes_before(result[i].heading, result[j].heading) }
  }

  claim every entry in result { entry.counties.strictly_sorted((a, b) => a < b) }

  var groups = group(board).entry_list().map(entry => {
    Group { heading: entry.key, counties: entry.value.keys().sorted() }
  })

  groups.sort_by(entry => (-entry.heading.level, entry.heading.hazard[..], entry.heading.until))
  groups
}

spec fn describes(heading: Heading, warning: Warning, until: Moment) -> Bool {
  heading.level == warning.level and heading.hazard == warning.hazard and heading.until == until
}

spec fn is_warned(board: Board, county: County, heading: Heading) -> Bool {
  any key, until in board { key.0 == county and describes(heading, key.1, until) }
}

// The strongest warnings come first.
spec fn comes_before(a: Heading, b: Heading) -> Bool {
  if a.level != b.level { return a.level > b.level }
  if a.hazard != b.hazard { a.hazard < b.hazard } else { a.until < b.until }
}

fn heading_of(warning: Warning, until: Moment) -> Heading {
  Heading { level: warning.level, hazard: warning.hazard, until }
}

fn group(board: Board) -> Map<Heading, Set<County>> {
  // **Grouping.** A county is under a heading exactly when it has such a warning, ending then.
  claim every key, until in board { lists(result, heading_of(key.1, until), key.0) }
  claim every heading: Heading, county: County {
    if lists(result, heading, county) { is_warned(board, county, heading) }
  }

  claim every _, counties in result { not counties.is_empty() }

  var groups = Map<Heading, Set<County>>()
  for (county, warning), until in board {
    groups.get_or_insert(heading_of(warning, until), Set()).add(county)
  }

  groups
}

spec fn lists(groups: Map<Heading, Set<County>>, heading: Heading, county: County) -> Bool {
  groups.get(heading) is some(counties) and counties.has(county)
}

fn describe(entry: Group) -> Text {
  heading = entry.heading
  kind = "{heading.hazard} {names.level_name(heading.level)}"
  places = entry.counties.join(", ")
  "{for_viewers(kind)} until {short_time(heading.until)}: {for_viewers(places)}"
}

fn for_viewers(words: Str) -> Text { words.replace("_", " ").upper_ascii() }

// This has seconds only if they aren't zero, so two different times in a year never read alike.
fn short_time(moment: Moment) -> Text {
  date = time.date(moment)
  full = time.format(moment)  // as in 2027-01-09T15:00:00.000Z
  clock = full[11..].trim_suffix("Z").trim_suffix(".000").trim_suffix(":00")
  "{time.month_names[date.month - 1][..3]} {date.day} {clock}Z"
}
