// Reads the station file. README.md describes it.
import io
import tzdata
import unicode
import server/config
import ./names { County, Name }
import ./station { Channel, Hazards, Station }

table Problem     | message: Str {
  not_utf8        | "this isn't UTF-8"
  malformed       | "expected HAZARD name, COUNTY name on-air name, or CHANNEL name zone counties"
  bad_name        | "a name is 1 to 40 ASCII letters, digits, underscores, hyphens or apostrophes"
  bad_on_air_name | "an on-air name can't be empty, or have a comma, colon, bar or control character"
  unknown_zone    | "there's no such time zone"
  repeated_name   | "this name is already listed"
  repeated_on_air | "another county has this on-air name"
  unlisted_county | "this channel has a county that isn't listed"
  no_hazard       | "no hazard is listed"
  no_county       | "no county is listed"
}

data Invalid { problem: Problem, line_number: Int? = none }

// A channel can't be checked until the whole file has been read.
data ChannelLine { line_number: Int, name: Name, zone: Text, counties: List<County> }

type Draft {
  hazards: Hazards = [],
  on_air_names: Map<County, Text> = Map(),
  used_on_air: Set<Text> = Set(),
  channel_lines: List<ChannelLine> = [],
}

pub fn load(path: Path) -> Station {
  contents = io.read(path) catch e { fail config.invalid("--station", "{e}") }
  parse(contents) catch Invalid { problem, line_number } {
    fail config.invalid(
      "--station",
      if line_number is some(number) {
        "line {number}: {problem.message}"
      } else {
        "{problem.message}"
      },
    )
  }
}

pub fn parse(contents: [u8]) -> Station {
  // A channel only covers listed counties, and goes by the file's on-air names and hazards.
  claim if succeeds {
    every _, channel in result.channels {
      channel.hazards == result.hazards
        and every county, name in channel.on_air_names { result.on_air_names.get(county) == name }
    }
  }

  var draft = Draft {}
  for index, bytes in (contents.strip_prefix("\u{feff}") else contents).split('\n').list() {
    line_number = index + 1
    draft.add_line(bytes, line_number) catch problem { fail Invalid { problem, line_number } }
  }

  var channels = Map<Name, Channel>()
  for line in draft.channel_lines {
    line_number = line.line_number
    if channels.has(line.name) { fail Invalid { problem: :repeated_name, line_number } }
    channel = draft.channel(line) catch problem { fail Invalid { problem, line_number } }
    channels[line.name] = channel
  }

  if draft.hazards.is_empty() { fail Invalid { problem: :no_hazard } }
  if draft.on_air_names.is_empty() { fail Invalid { problem: :no_county } }
  Station { hazards: draft.hazards, on_air_names: draft.on_air_names, channels }
}

fn Draft.add_line(edit self, bytes: [u8], line_number: Int) {
  line = bytes.utf8() else fail Problem.not_utf8
  if line.is_blank() or line.starts_with("#") { return }
  match line.words().list() {
    ["HAZARD", name] => {
      hazard = parse_name(name)
      if @hazards.has(hazard) { fail Problem.repeated_name }
      @hazards.push(hazard)
    }
    ["COUNTY", name, ..] => {
      rest = line.trim_start().trim_prefix("COUNTY").trim_start().trim_prefix(name)
      @add_county(parse_name(name), unicode.trim(rest))
    }
    ["CHANNEL", name, zone, counties] => @channel_lines.push(ChannelLine {
      line_number,
      name: parse_name(name),
      zone,
      counties: counties.split(',').map(county => parse_name(county)),
    })
    else => fail Problem.malformed
  }
}

fn Draft.add_county(edit self, county: County, on_air_name: Str) {
  if not is_on_air_name(on_air_name) { fail Problem.bad_on_air_name }
  if @on_air_names.has(county) { fail Problem.repeated_name }
  if not @used_on_air.add(on_air_name) { fail Problem.repeated_on_air }
  @on_air_names[county] = on_air_name
}

fn Draft.channel(self, line: ChannelLine) -> Channel {
  claim if succeeds {
    result.hazards == @hazards and every county: County {
      result.on_air_names.get(county)
        == if line.counties.has(county) { @on_air_names.get(county) } else { none }
    }
  }

  zone = tzdata.load(line.zone) else fail Problem.unknown_zone
  var on_air_names = Map<County, Text>()
  for county in line.counties {
    on_air_names[county] = @on_air_names.get(county) else fail Problem.unlisted_county
  }

  Channel { zone, hazards: @hazards, on_air_names }
}

fn parse_name(word: Str) -> Name { names.parse_name(word) else fail Problem.bad_name }

// The ticker's own punctuation is ruled out, so that its groups and counties can be told apart.
fn is_on_air_name(name: Str) -> Bool {
  not name.is_empty()
    and not name.char_list().any(c => c is ',' | ':' | '|' or unicode.category(c) is :control)
}
