// When a county is `changed`, `unchanged` or `late`.
import tasks
import server/scenarios
import ./helpers { all_clear, at, flood, log_in, receive, send, ticker_of, with_broker }

with scenarios

test "the reply says what a bulletin did in each county" {
  with_broker(() => {
    first = flood("boone,adams")
    expect send("ann", first) == "OK changed=adams,boone"
    expect send("ann", first) == "OK unchanged=adams,boone"
    expect send("ann", "CANCEL flood.watch.2 {at("11:20")} adams") == "OK unchanged=adams"
    expect send("ann", "CANCEL flood.watch.1 {at("11:20")} adams") == "OK changed=adams"
    expect send("ann", "EXTEND flood.watch.1 {at("11:10")} {at("15:00")} adams,boone,clay")
      == "OK changed=clay unchanged=boone late=adams"

    // Adams gets the stronger warning too, which nobody has canceled.
    expect send(
      "ann",
      "UPGRADE flood.watch.1 flood.warning.1 {at("11:15")} {at("16:00")} adams,clay",
    ) == "OK changed=adams,clay late=adams"
    expect ticker_of("adams") == "FLOOD WARNING until Jan 9 16:00Z: ADAMS"
  })
}

test "a late upgrade that puts the stronger warning on air is both changed and late" {
  with_broker(clock: "21:00", () => {
    upgrade = "UPGRADE flood.warning.8 flood.emergency.8 {at("20:58")} {at("21:30")} adams,boone"
    expect send("ann", "START flood.warning.8 {at("20:50")} {at("23:00")} adams,boone")
      == "OK changed=adams,boone"
    expect send("ann", "CANCEL flood.warning.8 {at("20:59")} adams") == "OK changed=adams"
    expect send("ann", upgrade) == "OK changed=adams,boone late=adams"
    expect send("ann", upgrade) == "OK unchanged=boone late=adams"
    expect ticker_of("adams,boone") == "FLOOD EMERGENCY until Jan 9 21:30Z: ADAMS, BOONE"
  })
}

test "a late upgrade that leaves a county with nothing is both changed and late" {
  with_broker(clock: "21:00", () => {
    _ = send("screen", "SUBSCRIBE adams")
    expect send("ann", "START tornado.watch.9 {at("20:50")} {at("23:00")} adams")
      == "OK changed=adams"
    expect send("ann", "CANCEL tornado.warning.8 {at("20:59")} *") == "OK unchanged=*"
    _ = receive("screen")
    expect send(
      "ann",
      "UPGRADE tornado.watch.9 tornado.warning.8 {at("20:58")} {at("21:30")} adams",
    ) == "OK changed=adams late=adams"
    expect receive("screen") == ["DROP adams tornado.watch.9 upgraded", all_clear]
  })
}

test "when forecasters send the same bulletin at once, just one is told that it changed anything" {
  with_broker(() => {
    for i in 0..3 { log_in("client-{i}") }
    replies = simulate(only: [], () => tasks.map_index(3, i => send("client-{i}", flood())))
    expect replies.sorted() == ["OK changed=adams", "OK unchanged=adams", "OK unchanged=adams"]
  })
}
