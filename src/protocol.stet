// Reads requests. README.md describes the protocol.
import time
import ./bulletins { Bulletin }
import ./names { County, Warning }
import ./rejection { Rejection }

pub const max_line_size = 64 << 10

pub type Request = publish(Bulletin)

pub fn parse(line: [u8]) -> Request {
  text = line.utf8() else fail Rejection.command
  match text.words().list() {
    ["START", warning, issued, until, counties] => :publish(
      Bulletin(
        parse_warning(warning),
        parse_time(issued),
        parse_time(until),
        parse_counties(counties),
      )
    )
    ["START", ..] => fail Rejection.args
    else => fail Rejection.command
  }
}

fn parse_warning(word: Str) -> Warning { names.parse_warning(word) else fail Rejection.warning }

fn parse_time(word: Str) -> Moment { time.parse(word) else fail Rejection.time }

// Returns the counties in alphabetical order, each once.
fn parse_counties(word: Str) -> List<County> {
  var counties = List<County>()
  for name in word.split(',') {
    counties.push(names.parse_name(name) else fail Rejection.county)
  }

  counties.sort()
  counties.dedup()
  counties
}
