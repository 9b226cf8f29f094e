// What a screen is sent, and how long it may stay.
import tasks
import server/scenarios { checkpoint, send_sigterm, wait, write_bytes }
import ./helpers {
  all_clear, at, flood, lines_of, log_in, picture, publish, receive, send, ticker_of, time_until,
  token, warnings_in, with_broker,
}

with scenarios

test "each screen is sent only the changes in its own counties" {
  with_broker(() => {
    expect send("north", "SUBSCRIBE Adams,Boone") == "OK\n{all_clear}"
    expect send("south", "SUBSCRIBE clay") == "OK\n{all_clear}"

    publish(flood("adams,boone,dane"))
    expect receive("north") == [
      "SHOW adams flood.watch.1 {at("15:00")}",
      "SHOW boone flood.watch.1 {at("15:00")}",
      "TICKER FLOOD WATCH until Jan 9 15:00Z: ADAMS, BOONE",
    ]

    publish("EXTEND flood.watch.1 {at("11:10")} {at("16:00")} boone")
    expect receive("north") == [
      "SHOW boone flood.watch.1 {at("16:00")}",
      "TICKER FLOOD WATCH until Jan 9 15:00Z: ADAMS | FLOOD WATCH until Jan 9 16:00Z: BOONE",
    ]

    publish("CANCEL flood.watch.1 {at("11:20")} adams")
    expect receive("north")
      == ["DROP adams flood.watch.1 canceled", "TICKER FLOOD WATCH until Jan 9 16:00Z: BOONE"]

    publish("UPGRADE flood.watch.1 flood.warning.2 {at("11:30")} {at("17:00")} boone")
    expect receive("north") == [
      "SHOW boone flood.warning.2 {at("17:00")}",
      "DROP boone flood.watch.1 upgraded",
      "TICKER FLOOD WARNING until Jan 9 17:00Z: BOONE",
    ]
    expect receive("south") == []
  })
}

test "a late or repeated bulletin sends a screen nothing" {
  with_broker(() => {
    first = flood("adams,boone")
    publish(first)
    publish("CANCEL flood.watch.1 {at("11:20")} adams")
    _ = send("screen", "SUBSCRIBE adams,boone")
    publish(first)
    publish("EXTEND flood.watch.1 {at("11:10")} {at("15:00")} adams,boone")
    expect receive("screen") == []
  })
}

test "a warning is dropped when its time is up, and not before" {
  with_broker(() => {
    publish("START flood.watch.1 {at("11:00")} {at("12:01")} adams,boone")
    _ = send("screen", "SUBSCRIBE adams,boone")
    publish("EXTEND flood.watch.1 {at("11:10")} {at("12:02")} boone")
    _ = receive("screen")

    wait(time_until(at("12:01")) - 1.1s)
    expect receive("screen") == []
    expect receive("screen")
      == ["DROP adams flood.watch.1 expired", "TICKER FLOOD WATCH until Jan 9 12:02Z: BOONE"]

    wait(1m)
    expect receive("screen") == ["DROP boone flood.watch.1 expired", all_clear]
  })
}

test "a late extension doesn't revive a warning that a newer bulletin cut short" {
  with_broker(() => {
    publish("EXTEND flood.watch.1 {at("11:20")} {at("11:30")} adams")
    publish("EXTEND flood.watch.1 {at("11:10")} {at("15:00")} adams")
    expect ticker_of("adams") == "NO WARNINGS IN FORCE"
  })
}

test "an upgrade whose stronger warning is already over still ends the weaker" {
  with_broker(() => {
    publish(flood())
    _ = send("screen", "SUBSCRIBE adams")
    publish("UPGRADE flood.watch.1 flood.warning.1 {at("11:10")} {at("11:30")} adams")
    expect receive("screen") == ["DROP adams flood.watch.1 upgraded", all_clear]
  })
}

test "a screen may stay silent or ping, and half a line doesn't hold up its updates" {
  with_broker(() => {
    _ = send("screen", "SUBSCRIBE adams")
    wait(5m)
    expect send("screen", "PING\nSUBSCRIBE boone\nPING") == "PONG\nERR subscribed\nPONG"

    _ = write_bytes("screen", "PI", 1s)
    publish(flood())
    expect receive("screen").size == 2
    expect send("screen", "NG") == "PONG"
    expect send("screen", "a".repeat(70_000)) == "ERR too_long"
  })
}

test "a screen that leaves a line unfinished is dropped after 30 seconds, though it gets updates" {
  with_broker(clock: "21:00", () => {
    _ = send("screen", "SUBSCRIBE adams")
    since = checkpoint()
    _ = write_bytes("screen", "PI", 0s)
    wait(15s)
    publish("START flood.warning.1 {at("20:59")} {at("23:00")} adams")
    expect receive("screen") == [
      "SHOW adams flood.warning.1 {at("23:00")}",
      "TICKER FLOOD WARNING until Jan 9 23:00Z: ADAMS",
    ]

    rest = write_bytes("screen", "", 1m)
    expect rest.bytes().is_empty() and rest.is_closed()
    expect 30_000 <= checkpoint().at - since.at <= 30_100
  })
}

test "a forecaster who subscribes is a screen from then on" {
  with_broker(clock: "21:00", () => {
    untidy = "  START\tFlood.WATCH.007   {at("20:59")} {at("23:00")}  Adams,ADAMS \r"
    expect send("ann", untidy) == "OK changed=adams"
    expect send("ann", "SUBSCRIBE adams").lines() == [
      "OK",
      "SHOW adams flood.watch.7 {at("23:00")}",
      "TICKER FLOOD WATCH until Jan 9 23:00Z: ADAMS",
    ]
    expect send("ann", "CANCEL flood.watch.7 {at("21:00")} adams") == "ERR subscribed"
    expect send("ann", "LOGIN {token}") == "ERR subscribed"

    reply = write_bytes("ann", "\n", 1s)
    expect reply.bytes() == "ERR command\n" and reply.is_closed()
    expect warnings_in("adams") == ["adams flood.watch.7 {at("23:00")}"]
  })
}

test "a screen that stops reading holds up nobody, and then catches up" {
  with_broker(() => {
    counties = List.filled_by(1_000, i => "county_{i}").join(",")
    _ = send("slow", "SUBSCRIBE {counties}")
    _ = send("quick", "SUBSCRIBE county_7")
    for minute in 10..15 {
      publish("EXTEND flood.watch.1 {at("11:{minute}")} {at("15:{minute}")} {counties}")
      expect picture(receive("quick")) == ["county_7 flood.watch.1 {at("15:{minute}")}"]
    }

    shown = picture(receive("slow"))
    expect shown.size == 1_000 and shown.all(warning => warning.ends_with(at("15:14")))
  })
}

test "a screen that leaves an update unread for a minute is disconnected, and not left out of date" {
  with_broker(() => {
    counties = List.filled_by(3_000, i => "county_{i}").join(",")
    _ = send("stuck", "SUBSCRIBE {counties}")
    publish(flood(counties))
    wait(61s)
    expect write_bytes("stuck", "", 1s).is_closed()
  })
}

test "a shutdown doesn't wait for screens" {
  with_broker(() => {
    _ = send("screen", "SUBSCRIBE adams")
    since = checkpoint()
    send_sigterm()
    expect since.exit_codes() == [0] and checkpoint().at - since.at < 1000
  })
}

test "forecasters publish while screens connect, and every screen ends up the same" {
  with_broker(() => {
    requests: List<Text> = [
      "SUBSCRIBE adams,boone,clay",
      flood("adams,boone,clay"),
      "EXTEND flood.watch.1 {at("11:10")} {at("16:00")} adams,boone,clay",
      "SUBSCRIBE adams,boone,clay",
      "CANCEL flood.watch.1 {at("11:20")} adams",
      "UPGRADE flood.watch.1 flood.warning.1 {at("11:30")} {at("17:00")} boone",
      "SUBSCRIBE adams,boone,clay",
    ]
    for i in [1, 2, 4, 5] { log_in("client-{i}") }
    replies = simulate(only: [], () => tasks.map_index(7, i => send("client-{i}", requests[i])))

    for i in [0, 3, 6] {
      expect picture(lines_of(replies[i]) + receive("client-{i}"))
        == ["boone flood.warning.1 {at("17:00")}", "clay flood.watch.1 {at("16:00")}"]
    }
  })
}

test "whatever fails, a screen that's still connected ends up the same as a new one" {
  with_broker(() => {
    publish(flood("adams,boone"))
    first = send("old", "SUBSCRIBE adams,boone")
    log_in("bo")
    simulate(() => {
      _ = send("ann", "UPGRADE flood.watch.1 flood.warning.1 {at("11:30")} {at("16:00")} adams")
      _ = send("bo", "CANCEL flood.watch.1 {at("11:40")} boone")
    })

    wait(1m)
    rest = write_bytes("old", "", 1s)
    if rest.is_closed() { return }
    heard = lines_of("{first}\n{rest.bytes().utf8_lossy()}")
    fresh = lines_of(send("new", "SUBSCRIBE adams,boone"))
    expect picture(heard) == picture(fresh) and heard.last() == fresh.last()
  })
}
