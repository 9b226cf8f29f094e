// Reads requests. README.md describes the protocol.
import time
import ./bulletins { Action, Area, Bulletin }
import ./names { County, Name, Warning }
import ./rejection { Rejection }
import ./station { Station }

pub const max_line_size = 64 << 10

pub type Request =
  | login(token: Text)
  | publish(Bulletin)
  | subscribe(coverage: List<County>)
  | channel(Name)
  | ping

pub fn parse(line: [u8], station: Station? = none) -> Request {
  text = line.utf8() else fail Rejection.command
  match text.words().list() {
    ["LOGIN", token] => :login(token)
    ["START" | "EXTEND", warning, issued, until, counties] =>
      parse_bulletin(warning, issued, :in_force(parse_time(until)), counties, station)
    ["CANCEL", warning, issued, counties] =>
      parse_bulletin(warning, issued, :cancel, counties, station)
    ["UPGRADE", warning, stronger, issued, until, counties] => parse_bulletin(
      warning,
      issued,
      :upgrade(parse_warning(stronger), parse_time(until)),
      counties,
      station,
    )
    ["SUBSCRIBE", counties] => {
      coverage = parse_counties(counties)
      if station is some(listed) { listed.refuse_unlisted([], coverage) }
      :subscribe(coverage)
    }
    ["CHANNEL", name] => :channel(parse_channel(name, station))
    ["PING"] => :ping
    ["LOGIN" | "START" | "EXTEND" | "CANCEL" | "UPGRADE" | "SUBSCRIBE" | "CHANNEL" | "PING", ..] =>
      fail Rejection.args
    else => fail Rejection.command
  }
}

fn parse_bulletin(
  warning: Str,
  issued: Str,
  action: Action,
  counties: Str,
  station: Station?,
) -> Request {
  :publish(
    Bulletin(parse_warning(warning), parse_time(issued), action, parse_area(counties), station)
  )
}

fn parse_channel(word: Str, station: Station?) -> Name {
  claim succeeds
    == (station is some(listed)
      and names.parse_name(word) is some(name)
      and listed.channels.has(name))
  claim if succeeds { result == word.lower_ascii() }

  if station is some(listed)
      and names.parse_name(word) is some(name)
      and listed.channels.has(name) {
    return name
  }

  fail Rejection.unlisted([word.lower_ascii()])
}

fn parse_warning(word: Str) -> Warning { names.parse_warning(word) else fail Rejection.warning }

fn parse_time(word: Str) -> Moment { time.parse(word) else fail Rejection.time }

fn parse_area(word: Str) -> Area {
  // **Stars.** Only a star that stands alone means everywhere, and a list never holds one.
  claim if word == "*" {
    succeeds and result is :everywhere
  } else {
    succeeds == (parse_counties returned _)
      and if succeeds { result == :counties(parse_counties(word)) }
  }

  if word == "*" { :everywhere } else { :counties(parse_counties(word)) }
}

// Returns the counties in alphabetical order, each once.
fn parse_counties(word: Str) -> List<County> {
  // **Counties.** They're exactly the ones that were written, so `clayton` is never read as `clay`.
  spec written = word.split(',').list()
  claim succeeds == written.all(name => names.parse_name(name) is not none)
  claim if succeeds {
    every name in written {
      any county in result { county == name.lower_ascii() }
    }
  }

  claim if succeeds {
    every county in result {
      any name in written { county == name.lower_ascii() }
    }
  }

  var counties = List<County>()
  for name in word.split(',') {
    counties.push(names.parse_name(name) else fail Rejection.county)
  }

  counties.sort()
  counties.dedup()
  counties
}
