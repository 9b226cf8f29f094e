// What the scenes in this folder share. A scene runs the real main on a simulated network, disk and
// clock, and knows each connection by a name.
import server/scenarios { checkpoint, close, move_clock, write_bytes }
import ../main
import ../samples

pub const token = "0123456789abcdef0123456789abcdef"
pub const without_file: List<Text> = ["--listen", "127.0.0.1:8090"]
pub const with_file: List<Text> = without_file + ["--station", "station.txt"]

// Starts the broker, with a forecaster logged in on the connection "ann". `station` is the text of
// its station file.
pub fn with_broker(clock: Str = "12:00", station: Str? = none, scene: fn()) {
  words = (if station is none { without_file } else { with_file }) + ["FORECASTERS=ann:{token}"]
  settings = words.map(word => word[..])
  files: List<(Str, [u8])> = if station is some(text) { [("station.txt", text.bytes)] } else { [] }
  scenarios.run(main.main, settings: settings, files: files, () => {
    set_clock(at(clock))
    log_in("ann")
    scene()
  })
}

pub fn with_station(scene: fn()) { with_broker(clock: "21:00", station: samples.file, scene) }

// Times

pub fn at(clock: Str) -> Text { "2027-01-09T{clock}:00Z" }

pub fn time_until(time: Str) -> Duration { samples.moment(time) - Moment.from_ms(checkpoint().at) }

pub fn set_clock(time: Str) { move_clock(time_until(time)) }

// Any client

// Sends a line on the named connection, which stays open, and returns what arrives.
pub fn send(connection: Str, line: Str) -> Text {
  write_bytes(connection, "{line}\n", 5s).bytes().utf8_lossy().trim_end()
}

pub fn receive(connection: Str) -> List<Text> {
  lines_of(write_bytes(connection, "", 1s).bytes().utf8_lossy())
}

pub fn lines_of(text: Str) -> List<Text> { text.lines().map(line => copy line) }

// Forecasters

pub fn log_in(connection: Str) { expect send(connection, "LOGIN {token}") == "OK" }

pub fn publish(bulletin: Str) { expect send("ann", bulletin).starts_with("OK") }

// The bulletin that most scenes begin with.
pub fn flood(counties: Str = "adams", number: Int = 1) -> Text {
  "START flood.watch.{number} {at("11:00")} {at("15:00")} {counties}"
}

// Screens

pub const all_clear = "TICKER NO WARNINGS IN FORCE"

// The ticker for `flood("clay,clayton")`.
pub const clay_and_clayton = "FLOOD WATCH until Jan 9 15:00Z: CLAY, CLAYTON"

// These return what a screen gets if it connects now.
pub fn ticker_of(counties: Str) -> Text { ticker_in(reply_to_newcomer("SUBSCRIBE {counties}")) }
pub fn ticker_on(channel: Str) -> Text { ticker_in(reply_to_newcomer("CHANNEL {channel}")) }

pub fn warnings_in(counties: Str) -> List<Text> {
  picture(lines_of(reply_to_newcomer("SUBSCRIBE {counties}")))
}

fn reply_to_newcomer(request: Str) -> Text {
  reply = send("newcomer", request)
  close("newcomer")
  reply
}

fn ticker_in(reply: Str) -> Text { reply.cut_text("TICKER ").1 else panic("no ticker") }

// Returns the warnings that a screen shows once it has read these lines, in alphabetical order.
pub fn picture(lines: [Text]) -> List<Text> {
  var shown = Map<Text, Text>()
  for line in lines {
    match line.words().list() {
      ["SHOW", county, id, until] => shown["{county} {id}"] = until
      ["DROP", county, id, _] => { expect shown.swap_remove("{county} {id}") is not none }
      else => { expect line == "OK" or line.starts_with("TICKER ") }
    }
  }

  shown.map((key, until) => "{key} {until}").sorted()
}
