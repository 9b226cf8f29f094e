const noon = "2027-01-09T12:00:00Z"
const one = "2027-01-09T13:00:00Z"

test "counties are sorted, in lower case and without repeats" {
  expect parse("START flood.watch.1 {noon} {one} Clay,adams,CLAY") is :publish(bulletin)
    and bulletin.counties == ["adams", "clay"]
}

expect parse("") fails :command
expect parse("HELLO") fails :command
expect parse("START flood.watch.1") fails :args
expect parse("START flood {noon} {one} adams") fails :warning
expect parse("START flood.watch.1 noon {one} adams") fails :time
expect parse("START flood.watch.1 {noon} {one} adams,") fails :county
expect parse("START flood.watch.1 {each(noon, one)} {noon} adams") fails :ending
expect parse("CANCEL flood.watch.1 {noon} {one} adams") fails :args

expect parse("CANCEL flood.watch.1 {noon} adams") is :publish(bulletin)
  and bulletin.action is :cancel

expect parse("EXTEND flood.watch.1 {noon} {one} adams")
  == parse("START flood.watch.1 {noon} {one} adams")

expect parse("UPGRADE flood.watch.1 {noon} {one} adams") fails :args
expect parse("UPGRADE flood.watch.1 flood.warning.1 {one} {noon} adams") fails :ending

expect parse(
  "UPGRADE flood.watch.1 {each("flood.advisory.1", "flood.watch.1", "fire.watch.2")} {noon} {one} adams"
) fails :weaker

expect parse("START flood.watch.1 {noon} 2027-02-08T12:00:00Z adams") is :publish(_)
expect parse("START flood.watch.1 {noon} 2027-02-08T12:00:01Z adams") fails :ending
