import tzdata
import ./model { Alert, Listing, Picture, Place, Time }
import ./samples { moment }

// Each row is a county, a warning and its ending time on January 9.
fn board_of(rows: [(Str, Str, Str)]) -> Board {
  var board = Board()
  for (county, id, clock) in rows {
    warning = names.parse_warning(id) else panic("not a warning")
    board[(county, warning)] = moment("2027-01-09T{clock}Z")
  }

  board
}

fn line_of(rows: [(Str, Str, Str)]) -> Text { line(board_of(rows)) }

fn groups_on(channel: Str, rows: [(Str, Str, Str)]) -> List<Text> {
  text = channel_line(board_of(rows), samples.station().channels[channel])
  text.split_text(" | ").map(part => copy part)
}

expect line_of([]) == "NO WARNINGS IN FORCE"

test "counties are grouped by warning and ending time, with the strongest first" {
  expect line_of([
    ("st_louis", "flash_flood.watch.1", "18:30:00"),
    ("clay", "flash_flood.watch.1", "18:00:00"),
    ("boone", "tornado.warning.4", "15:00:00"),
    ("adams", "flash_flood.watch.1", "18:30:00"),
    ("adams", "tornado.warning.4", "15:00:00"),
    ("dane", "fire.watch.2", "18:30:00"),
  ])
    == [
      "TORNADO WARNING until Jan 9 15:00Z: ADAMS, BOONE",
      "FIRE WATCH until Jan 9 18:30Z: DANE",
      "FLASH FLOOD WATCH until Jan 9 18:00Z: CLAY",
      "FLASH FLOOD WATCH until Jan 9 18:30Z: ADAMS, ST LOUIS",
    ].join(" | ")
}

test "warnings that differ only by number share a group, which names a county once" {
  expect line_of([
    ("adams", "flood.watch.1", "15:00:00"),
    ("adams", "flood.watch.2", "15:00:00"),
    ("boone", "flood.watch.2", "15:00:00"),
  ]) == "FLOOD WATCH until Jan 9 15:00Z: ADAMS, BOONE"
}

test "a time has only the digits that it needs" {
  (clock, shown) =
    each(("00:00:00", "00:00"), ("15:00:10", "15:00:10"), ("15:00:00.25", "15:00:00.250"))
  expect line_of([("adams", "fog.advisory.1", clock)]) == "FOG ADVISORY until Jan 9 {shown}Z: ADAMS"
}

fn board_and_picture(rows: [(Place, Alert, Time)]) -> (Board, Picture) {
  var board = Board(), picture = Picture()
  for (place, alert, until) in rows {
    warning = names.parse_warning(alert.id()) else panic("not a warning")
    board[(place.name, warning)] = moment(model.text_of(until))
    picture[(place, alert)] = until
  }

  (board, picture)
}

test "the ticker matches the model's" (rows: List<(Place, Alert, Time)>) {
  (board, picture) = board_and_picture(rows)
  expect line(board) == model.ticker(picture)
}

test "a channel's ticker matches the model's" (rows: List<(Place, Alert, Time)>, file: Listing) {
  channel = samples.station(file.text()).channels["local"]
  (board, picture) = board_and_picture(rows.filter(row => channel.on_air_names.has(row.0.name)))
  expect channel_line(board, channel) == model.channel_ticker(picture, file)
}

test "an ending time has its own month and day" {
  months = "Jan Feb Mar Apr May Jun Jul Aug Sep Oct Nov Dec".words().list()
  (month, day) = (each(1..=12), each(1, 10, 29))
  until = moment("2028-{month.zero_pad(2)}-{day.zero_pad(2)}T23:59:59.999999Z")
  expect short_time(until) == "{months[month - 1]} {day} 23:59:59.999999Z"
}

expect groups_on("north", []) == ["NO WARNINGS IN FORCE"]

test "a channel's groups go by level, danger and end, with unlisted hazards last in their level" {
  expect groups_on("north", [
    ("adams", "tornado.watch.1", "21:00:00"),
    ("adams", "wind.warning.1", "19:00:00"),
    ("adams", "fog.warning.1", "20:00:00"),
    ("adams", "flood.warning.1", "22:00:00"),
    ("boone", "flood.warning.1", "21:00:00"),
    ("adams", "tornado.warning.1", "23:00:00"),
    ("adams", "hail.emergency.1", "23:00:00"),
  ])
    == [
      "HAIL EMERGENCY until Jan 9 5:00 PM CST: ADAMS",
      "TORNADO WARNING until Jan 9 5:00 PM CST: ADAMS",
      "FLOOD WARNING until Jan 9 3:00 PM CST: BOONE",
      "FLOOD WARNING until Jan 9 4:00 PM CST: ADAMS",
      "FOG WARNING until Jan 9 2:00 PM CST: ADAMS",
      "WIND WARNING until Jan 9 1:00 PM CST: ADAMS",
      "TORNADO WATCH until Jan 9 3:00 PM CST: ADAMS",
    ]
}

test "a channel names a county once for each hazard and level, under the latest end" {
  expect groups_on("west", [
    ("dona_ana", "flood.warning.1", "20:00:00"),
    ("boone", "flood.warning.1", "20:00:00"),
    ("boone", "flood.warning.2", "22:00:00"),
    ("boone", "flood.warning.3", "22:00:00"),
    ("boone", "flood.warning.4", "21:00:00"),
    ("boone", "flood.watch.1", "19:00:00"),
  ])
    == [
      "FLOOD WARNING until Jan 9 1:00 PM MST: DOÑA ANA",
      "FLOOD WARNING until Jan 9 3:00 PM MST: BOONE",
      "FLOOD WATCH until Jan 9 12:00 PM MST: BOONE",
    ]
}

test "a local time has its own date and offset, and only the digits that it needs" {
  cases: List<(Str, Str, Str)> = [
    ("America/Chicago", "2027-01-01T05:59:00Z", "Dec 31 11:59 PM CST"),
    ("America/Chicago", "2027-01-01T06:00:00Z", "Jan 1 12:00 AM CST"),
    ("America/Chicago", "2027-01-09T18:00:10Z", "Jan 9 12:00:10 PM CST"),
    ("America/Chicago", "2027-01-09T18:00:00.25Z", "Jan 9 12:00:00.250 PM CST"),
    ("America/Chicago", "2027-03-14T07:59:59.999999Z", "Mar 14 1:59:59.999999 AM CST"),
    ("America/Chicago", "2027-03-14T08:00:00Z", "Mar 14 3:00 AM CDT"),
    ("America/Chicago", "2027-11-07T06:59:59.999999Z", "Nov 7 1:59:59.999999 AM CDT"),
    ("America/Chicago", "2027-11-07T07:00:00Z", "Nov 7 1:00 AM CST"),
    ("America/Chicago", "2090-07-04T17:00:00Z", "Jul 4 12:00 PM CDT"),
    ("Asia/Kathmandu", "2028-02-28T18:15:00Z", "Feb 29 12:00 AM +0545"),
    ("UTC", "2027-01-09T09:05:00.000001Z", "Jan 9 9:05:00.000001 AM UTC"),
  ]
  (name, utc, shown) = cases[each(0..cases.size)]
  until = moment(utc)
  expect local_time(until, tzdata.load(name) else panic("not a zone")) == shown
}
