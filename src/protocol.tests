import ./samples

const noon = "2027-01-09T12:00:00Z"
const one = "2027-01-09T13:00:00Z"

test "counties are sorted, in lower case and without repeats" {
  expect parse("START flood.watch.1 {noon} {one} Clay,adams,CLAY") is :publish(bulletin)
    and bulletin.area == :counties(["adams", "clay"])
}

expect parse("") fails :command
expect parse("HELLO") fails :command
expect parse("START flood.watch.1") fails :args
expect parse("START flood {noon} {one} adams") fails :warning
expect parse("START flood.watch.1 noon {one} adams") fails :time
expect parse("START flood.watch.1 {noon} {one} adams,") fails :county
expect parse("START flood.watch.1 {each(noon, one)} {noon} adams") fails :ending
expect parse("CANCEL flood.watch.1 {noon} {one} adams") fails :args

expect parse("CANCEL flood.watch.1 {noon} adams") is :publish(bulletin)
  and bulletin.action is :cancel

expect parse("EXTEND flood.watch.1 {noon} {one} adams")
  == parse("START flood.watch.1 {noon} {one} adams")

expect parse("UPGRADE flood.watch.1 {noon} {one} adams") fails :args
expect parse("UPGRADE flood.watch.1 flood.warning.1 {one} {noon} adams") fails :ending

expect parse(
  "UPGRADE flood.watch.1 {each("flood.advisory.1", "flood.watch.1", "fire.watch.2")} {noon} {one} adams"
) fails :weaker

expect parse("START flood.watch.1 {noon} 2027-02-08T12:00:00Z adams") is :publish(_)
expect parse("START flood.watch.1 {noon} 2027-02-08T12:00:01Z adams") fails :ending

expect parse(concat(["PING ", [u8(0xff)]])) fails :command
expect parse("CANCEL flood.watch.{"9".repeat(19)} {noon} adams") fails :warning

expect parse(
  "CANCEL flood.watch.1 {each("2027-02-29T12:00:00Z", "2027-01-09T12:00:00")} adams"
) fails :time

expect parse("SUBSCRIBE adams, boone") fails :args

// Bulletins are ordered by the instant, and not by how it's written.
expect parse(
  "CANCEL flood.watch.1 {each("2027-01-09T06:00:00-06:00", "2027-01-10T01:00:00.000+13:00")} adams"
) == parse("CANCEL flood.watch.1 {noon} adams")

test "a bulletin reads back as it was written, in any case" (
  warning: Warning,
  county: County,
  is_upper: Bool,
) {
  words = "{warning.id()} {noon} {county}"
  line = "CANCEL {if is_upper { words.upper_ascii() } else { words }}"
  if warning.number < 0 {
    expect parse(line) fails :warning
  } else {
    expect parse(line) is :publish(bulletin)
      and bulletin.warning == warning
      and bulletin.area == :counties([county])
  }
}

expect parse("CANCEL flood.watch.1 {noon} *") is :publish(bulletin) and bulletin.area is :everywhere

expect parse(
  "CANCEL flood.watch.1 {noon} {each("boone,*", "*,boone", "*,*", "**", "*,", ",*", "b*")}"
) fails :county

expect parse("CANCEL flood.watch.1 {noon} * boone") fails :args
expect parse("CANCEL {each("*", "flood.watch.*")} {noon} *") fails :warning

// Returns "OK" for a request that's accepted with the sample station file.
fn reply_with_file(line: Str) -> Text {
  _ = parse(line, samples.station()) catch reason { return reason.reply() }
  "OK"
}

test "unlisted names are given in lower case, each once, in alphabetical order" {
  command = each("START", "EXTEND")
  expect reply_with_file("{command} Hail.watch.1 {noon} {one} Zed,adams,hail,ZED,clay")
    == "ERR unlisted clay,hail,zed"
  expect reply_with_file("{command} Flood.watch.1 {noon} {one} ADAMS,dona_ana") == "OK"
}

// A county isn't a hazard, and nor is either a channel or an on-air name.
expect reply_with_file("START adams.watch.1 {noon} {one} flood") == "ERR unlisted adams,flood"
expect reply_with_file("SUBSCRIBE north,adams,tornado") == "ERR unlisted north,tornado"

expect reply_with_file("UPGRADE hail.watch.1 flood.warning.1 {noon} {one} adams")
  == "ERR unlisted hail"

expect reply_with_file("UPGRADE flood.watch.1 hail.warning.1 {noon} {one} clay")
  == "ERR unlisted clay,hail"

expect reply_with_file("CANCEL hail.watch.1 {noon} clay") == "OK"
expect reply_with_file("CANCEL hail.watch.1 {noon} *") == "OK"

test "a misplaced star is a malformed county, which comes before the other faults" {
  command = each("START", "EXTEND", "UPGRADE hail.warning.1")
  line = "{command} hail.watch.1 {noon} {each(noon, one)} *"
  expect parse(line) fails :county
  expect reply_with_file(line) == "ERR county"
}

test "a malformed word comes before an unlisted name, and that before the ending and the level" {
  expect reply_with_file("START hail.watch {noon} {one} clay") == "ERR warning"
  expect reply_with_file("START hail.watch.1 noon {one} clay") == "ERR time"
  expect reply_with_file("START hail.watch.1 {noon} {one} clay,") == "ERR county"
  expect reply_with_file("SUBSCRIBE clay,a|b") == "ERR county"
  expect reply_with_file("UPGRADE flood.warning.1 flood.watch.1 {noon} {each(noon, one)} clay")
    == "ERR unlisted clay"
}

test "with a file, an upgrade raises the level, the danger or both, and lowers neither" {
  cases: List<(Str, Str, Str)> = [
    ("flood.watch.1", "flood.warning.1", "OK"),
    ("severe_thunderstorm.warning.4", "tornado.warning.2", "OK"),
    ("flood.watch.1", "tornado.emergency.1", "OK"),
    ("tornado.warning.2", "tornado.warning.2", "ERR weaker"),
    ("tornado.warning.2", "tornado.warning.3", "ERR weaker"),
    ("tornado.warning.2", "tornado.watch.3", "ERR weaker"),
    ("tornado.warning.2", "flood.warning.1", "ERR weaker"),
    ("tornado.warning.2", "flood.emergency.1", "ERR weaker"),
    ("flood.warning.1", "tornado.watch.1", "ERR weaker"),
    ("tornado.warning.2", "flood.watch.1", "ERR weaker"),
  ]
  (from, to, reply) = cases[each(0..cases.size)]
  expect reply_with_file("UPGRADE {from} {to} {noon} {one} boone") == reply
}

test "without a file, only the level counts" {
  expect parse(
    "UPGRADE severe_thunderstorm.warning.4 tornado.warning.2 {noon} {one} boone"
  ) fails :weaker
  expect parse("UPGRADE tornado.warning.2 flood.emergency.1 {noon} {one} boone") is :publish(_)
}

expect parse("CHANNEL North", samples.station()) == :channel("north")
expect reply_with_file("CHANNEL East") == "ERR unlisted east"
expect reply_with_file("CHANNEL Adams") == "ERR unlisted adams"
expect reply_with_file("CHANNEL North!") == "ERR unlisted north!"
expect parse(each("CHANNEL", "CHANNEL north west")) fails :args
