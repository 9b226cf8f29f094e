import ./model { Alert, Picture, Place, Time }

// Each row is a county, a warning and its ending time on January 9.
fn line_of(rows: [(Str, Str, Str)]) -> Text {
  var board = Board()
  for (county, id, clock) in rows {
    warning = names.parse_warning(id) else panic("not a warning")
    board[(county, warning)] = time.parse("2027-01-09T{clock}Z") else panic("not a time")
  }

  line(board)
}

expect line_of([]) == "NO WARNINGS IN FORCE"

test "counties are grouped by warning and ending time, with the strongest first" {
  expect line_of([
    ("st_louis", "flash_flood.watch.1", "18:30:00"),
    ("clay", "flash_flood.watch.1", "18:00:00"),
    ("boone", "tornado.warning.4", "15:00:00"),
    ("adams", "flash_flood.watch.1", "18:30:00"),
    ("adams", "tornado.warning.4", "15:00:00"),
    ("dane", "fire.watch.2", "18:30:00"),
  ])
    == [
      "TORNADO WARNING until Jan 9 15:00Z: ADAMS, BOONE",
      "FIRE WATCH until Jan 9 18:30Z: DANE",
      "FLASH FLOOD WATCH until Jan 9 18:00Z: CLAY",
      "FLASH FLOOD WATCH until Jan 9 18:30Z: ADAMS, ST LOUIS",
    ].join(" | ")
}

test "warnings that differ only by number share a group, which names a county once" {
  expect line_of([
    ("adams", "flood.watch.1", "15:00:00"),
    ("adams", "flood.watch.2", "15:00:00"),
    ("boone", "flood.watch.2", "15:00:00"),
  ]) == "FLOOD WATCH until Jan 9 15:00Z: ADAMS, BOONE"
}

test "a time has only the digits that it needs" {
  (clock, shown) =
    each(("00:00:00", "00:00"), ("15:00:10", "15:00:10"), ("15:00:00.25", "15:00:00.250"))
  expect line_of([("adams", "fog.advisory.1", clock)]) == "FOG ADVISORY until Jan 9 {shown}Z: ADAMS"
}

test "the ticker matches the model's" (rows: List<(Place, Alert, Time)>) {
  var board = Board(), picture = Picture()
  for (place, alert, until) in rows {
    warning = names.parse_warning(alert.id()) else panic("not a warning")
    board[(place.name, warning)] = time.parse(model.text_of(until)) else panic("not a time")
    picture[(place, alert)] = until
  }

  expect line(board) == model.ticker(picture)
}

test "an ending time has its own month and day" {
  months = "Jan Feb Mar Apr May Jun Jul Aug Sep Oct Nov Dec".words().list()
  (month, day) = (each(1..=12), each(1, 10, 29))
  until = time.parse("2028-{month.zero_pad(2)}-{day.zero_pad(2)}T23:59:59.999999Z")
    else panic("not a time")
  expect short_time(until) == "{months[month - 1]} {day} 23:59:59.999999Z"
}
