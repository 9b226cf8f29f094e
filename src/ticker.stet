// Writes a board as one line for viewers, such as
// `TORNADO WARNING until Jan 9 15:00Z: ADAMS, BOONE | FLOOD WATCH until Jan 9 18:30Z: CLAY`.
import time
import ./boards { Board }
import ./names { County, Level, Name, Warning }

// What a viewer reads before a group of counties. It leaves out the warning's number.
data Heading { level: Level, hazard: Name, until: Moment }

// The strongest warnings come first.
pub fn line(board: Board) -> Text {
  if board.is_empty() { return "NO WARNINGS IN FORCE" }
  var groups = group(board).entry_list()
  groups.sort_by(entry => (-entry.key.level, entry.key.hazard[..], entry.key.until))
  groups.map(entry => describe(entry.key, entry.value)).join(" | ")
}

fn heading_of(warning: Warning, until: Moment) -> Heading {
  Heading { level: warning.level, hazard: warning.hazard, until }
}

fn group(board: Board) -> Map<Heading, Set<County>> {
  // **Grouping.** A county is under a heading exactly when it has such a warning, ending then.
  claim every key, until in board { lists(result, heading_of(key.1, until), key.0) }
  claim every heading: Heading, county: County {
    if lists(result, heading, county) {
      any key, until in board {
        key.0 == county
          and key.1.level == heading.level
          and key.1.hazard == heading.hazard
          and until == heading.until
      }
    }
  }

  var groups = Map<Heading, Set<County>>()
  for (county, warning), until in board {
    groups.get_or_insert(heading_of(warning, until), Set()).add(county)
  }

  groups
}

spec fn lists(groups: Map<Heading, Set<County>>, heading: Heading, county: County) -> Bool {
  groups.get(heading) is some(counties) and counties.has(county)
}

fn describe(heading: Heading, counties: Set<County>) -> Text {
  kind = "{heading.hazard} {names.level_name(heading.level)}"
  places = counties.keys().sorted().join(", ")
  "{for_viewers(kind)} until {short_time(heading.until)}: {for_viewers(places)}"
}

fn for_viewers(words: Str) -> Text { words.replace("_", " ").upper_ascii() }

// This has seconds only if they aren't zero, so two different times in a year never read alike.
fn short_time(moment: Moment) -> Text {
  date = time.date(moment)
  full = time.format(moment)  // as in 2027-01-09T15:00:00.000Z
  clock = full[11..].trim_suffix("Z").trim_suffix(".000").trim_suffix(":00")
  "{time.month_names[date.month - 1][..3]} {date.day} {clock}Z"
}
