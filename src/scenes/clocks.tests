// Clocks that are wrong or are set, and bulletins that are dated ahead.
import server/scenarios { move_clock, power_loss, start, wait }
import ./helpers { all_clear, at, flood, log_in, publish, receive, send, ticker_of, with_broker }

with scenarios

test "old and new screens agree after the clock is set forward or back" {
  with_broker(() => {
    publish(flood())
    _ = send("screen", "SUBSCRIBE adams")
    move_clock(4h)
    wait(1s)
    expect receive("screen") == ["DROP adams flood.watch.1 expired", all_clear]
    expect ticker_of("adams") == "NO WARNINGS IN FORCE"

    move_clock(-4h)
    wait(1s)
    expect receive("screen")
      == ["SHOW adams flood.watch.1 {at("15:00")}", "TICKER {ticker_of("adams")}"]
  })
}

test "a start with the clock a year fast loses no warning, and no cancellation" {
  with_broker(() => {
    first = flood("adams,boone")
    publish(first)
    publish("CANCEL flood.watch.1 {at("11:20")} adams")
    power_loss()
    move_clock(24h * 365)
    start([])
    wait(5s)
    move_clock(24h * -365)

    expect ticker_of("adams,boone") == "FLOOD WATCH until Jan 9 15:00Z: BOONE"
    log_in("again")
    expect send("again", first) == "OK unchanged=boone late=adams"
  })
}

test "a reply goes by the same clock as the screens, even just after it has been set back" {
  with_broker(() => {
    publish("START flood.watch.1 {at("11:00")} {at("12:01")} adams")
    wait(70s)
    publish("CANCEL fog.watch.1 {at("11:00")} adams")
    move_clock(-40s)
    expect ticker_of("adams") == "FLOOD WATCH until Jan 9 12:01Z: ADAMS"
    expect send("ann", "CANCEL flood.watch.1 {at("12:00")} adams") == "OK changed=adams"
    expect send("ann", "CANCEL flood.watch.1 {at("12:02")} adams") == "ERR future"
  })
}

test "a bulletin from the future is refused, but a clock may be a minute fast" {
  with_broker(() => {
    expect send("ann", "START flood.watch.1 {at("12:02")} {at("15:00")} adams") == "ERR future"
    expect send("ann", "CANCEL flood.watch.1 9999-12-31T23:59:59Z adams") == "ERR future"
    expect send("ann", "START flood.watch.1 {at("12:01")} {at("15:00")} adams")
      == "OK changed=adams"
  })
}

test "a warning from a fast clock is canceled by a bulletin with its own issue time" {
  with_broker(() => {
    ahead = "2028-01-09T21:00:00Z"
    move_clock(24h * 365 + 9h)
    expect send("ann", "START tornado.warning.1 {ahead} 2028-01-09T22:00:00Z adams,boone")
      == "OK changed=adams,boone"

    move_clock(24h * -365)
    for (bulletin, reply) in [
      ("CANCEL tornado.warning.1 {at("21:00")} *", "OK late=adams,boone"),
      ("CANCEL tornado.warning.1 2028-01-09T21:00:01Z *", "ERR future"),
      ("CANCEL tornado.warning.2 {ahead} *", "ERR future"),
      ("CANCEL tornado.warning.1 {ahead} adams,clay", "ERR future"),
      ("EXTEND tornado.warning.1 {ahead} 2028-01-09T23:00:00Z adams", "ERR future"),
      ("CANCEL tornado.warning.1 {ahead} adams", "OK changed=adams"),
      ("CANCEL tornado.warning.1 {ahead} *", "OK changed=boone"),
      ("CANCEL tornado.warning.1 {ahead} *", "OK unchanged=*"),
      ("START tornado.warning.1 {at("21:00")} {at("22:00")} adams,clay", "OK late=adams,clay"),
    ] {
      expect send("ann", bulletin) == reply
    }

    power_loss()
    start([])
    expect ticker_of("adams,boone") == "NO WARNINGS IN FORCE"
  })
}

test "a CANCEL that's dated ahead has to match what decides now, which may be a star" {
  with_broker(() => {
    move_clock(2h)
    publish("START flood.watch.1 {at("13:00")} {at("15:00")} adams,boone")
    publish("EXTEND flood.watch.1 {at("13:10")} {at("16:00")} boone")
    publish("CANCEL fog.watch.1 {at("13:00")} *")

    move_clock(-2h)
    for (bulletin, reply) in [
      ("CANCEL flood.watch.1 {at("13:00")} adams,boone", "ERR future"),
      ("CANCEL flood.watch.1 {at("13:00")} *", "OK changed=adams late=boone"),
      ("CANCEL flood.watch.1 {at("13:10")} *", "OK changed=boone"),
      ("CANCEL flood.watch.1 {at("13:00")} *", "ERR future"),
      ("CANCEL fog.watch.1 {at("13:00")} *", "OK unchanged=*"),
      ("CANCEL fog.watch.1 {at("13:00")} clay", "OK unchanged=clay"),
    ] {
      expect send("ann", bulletin) == reply
    }
  })
}
