// A CANCEL with a star, which ends a warning in every county.
import tasks
import server/scenarios { kill, move_clock, power_loss, start, wait, write_file }
import ../samples
import ./helpers {
  all_clear, at, flood, log_in, publish, receive, send, ticker_of, ticker_on, with_broker,
  without_file,
}

with scenarios

// Starts with tornado.watch.1 in Adams, Boone and St. Louis, and already canceled in Clay. Boone
// also has tornado.watch.2, and Adams has flood.warning.1. The screen "north" is up to date.
fn with_three_warnings(scene: fn()) {
  with_broker(clock: "21:00", station: "{samples.file}\nCOUNTY clay CLAY\n", () => {
    _ = send("north", "CHANNEL north")
    for (bulletin, counties) in [
      ("START tornado.watch.1 {at("20:00")} {at("23:00")}", "adams,boone,clay"),
      ("EXTEND tornado.watch.1 {at("20:10")} {at("23:00")}", "st_louis"),
      ("START tornado.watch.2 {at("20:15")} {at("23:30")}", "boone"),
      ("START flood.warning.1 {at("20:20")} {at("22:00")}", "adams"),
      ("CANCEL tornado.watch.1 {at("20:25")}", "clay"),
    ] {
      expect send("ann", "{bulletin} {counties}") == "OK changed={counties}"
    }

    _ = receive("north")
    scene()
  })
}

fn cancel_first_watch() {
  expect send("ann", "CANCEL tornado.watch.1 {at("20:30")} *") == "OK changed=adams,boone,st_louis"
}

const flood_in_adams = "FLOOD WARNING until Jan 9 4:00 PM CST: ADAMS"
const second_watch = "TORNADO WATCH until Jan 9 5:30 PM CST: BOONE"

test "a star cancels a warning wherever it has spread, and nothing else" {
  with_three_warnings(() => {
    cancel_first_watch()
    expect receive("north") == [
      "DROP adams tornado.watch.1 canceled",
      "DROP boone tornado.watch.1 canceled",
      "DROP st_louis tornado.watch.1 canceled",
      "TICKER {flood_in_adams} | {second_watch}",
    ]
  })
}

test "a star that's repeated or has a wrong number says so, and sends a screen nothing" {
  with_three_warnings(() => {
    cancel_first_watch()
    _ = receive("north")
    expect send("ann", "CANCEL tornado.watch.1 {at("20:30")} *") == "OK unchanged=*"
    expect send("ann", "CANCEL tornado.watch.9 {at("20:30")} *") == "OK unchanged=*"
    expect receive("north") == []
  })
}

test "a star gives way to a newer bulletin that arrived before it" {
  with_three_warnings(() => {
    cancel_first_watch()
    expect send("ann", "EXTEND flood.warning.1 {at("20:50")} {at("22:30")} boone")
      == "OK changed=boone"
    _ = receive("north")
    expect send("ann", "CANCEL flood.warning.1 {at("20:40")} *") == "OK changed=adams late=boone"
    expect receive("north") == [
      "DROP adams flood.warning.1 canceled",
      "TICKER FLOOD WARNING until Jan 9 4:30 PM CST: BOONE | {second_watch}",
    ]
  })
}

test "a star gives way to a newer bulletin that arrives after it" {
  with_three_warnings(() => {
    cancel_first_watch()
    _ = receive("north")
    expect send("ann", "START tornado.watch.1 {at("20:55")} {at("23:00")} st_louis")
      == "OK changed=st_louis"
    expect receive("north") == [
      "SHOW st_louis tornado.watch.1 {at("23:00")}",
      "TICKER {flood_in_adams} | TORNADO WATCH until Jan 9 5:00 PM CST: ST. LOUIS | {second_watch}",
    ]
  })
}

test "a star doesn't follow an upgrade" {
  with_three_warnings(() => {
    upgrade = "UPGRADE tornado.watch.2 tornado.warning.5 {at("20:56")} {at("21:30")} boone"
    expect send("ann", upgrade) == "OK changed=boone"
    _ = receive("north")
    expect send("ann", "CANCEL tornado.watch.2 {at("20:57")} *") == "OK unchanged=*"
    expect receive("north") == []
    expect ticker_on("north")
      == [
        "TORNADO WARNING until Jan 9 3:30 PM CST: BOONE",
        flood_in_adams,
        "TORNADO WATCH until Jan 9 5:00 PM CST: ADAMS, BOONE, ST. LOUIS",
      ].join(" | ")
  })
}

test "a star has to stand alone, and only CANCEL takes it" {
  with_three_warnings(() => {
    times = "{at("20:58")} {at("23:00")}"
    for misplaced in [
      "CANCEL flood.warning.1 {at("20:58")} boone,*",
      "SUBSCRIBE *",
      "START flood.warning.1 {times} *",
      "EXTEND flood.warning.1 {times} *",
      "UPGRADE flood.warning.1 flood.emergency.1 {times} *",
    ] {
      expect send("ann", misplaced) == "ERR county"
    }

    expect receive("north") == []
  })
}

test "a star is refused if it's from the future or from a stranger" {
  with_three_warnings(() => {
    expect send("ann", "CANCEL flood.warning.1 {at("21:02")} *") == "ERR future"
    expect send("stranger", "CANCEL flood.warning.1 {at("20:58")} *") == "ERR login"
    expect receive("north") == []
  })
}

test "a star reaches a county that has been taken out of the station file" {
  with_three_warnings(() => {
    expect send("ann", "START flood.watch.3 {at("20:58")} {at("23:00")} clay,dona_ana")
      == "OK changed=clay,dona_ana"
    write_file("station.txt", samples.file)
    start([])
    log_in("bo")
    expect send("bo", "CANCEL flood.watch.3 {at("20:59")} *") == "OK changed=clay,dona_ana"
    kill()
    start(without_file)
    expect send("screen", "SUBSCRIBE clay,dona_ana") == "OK\n{all_clear}"
  })
}

test "a star doesn't report where a warning is over, and setting the clock back doesn't revive it" {
  with_broker(() => {
    publish("START flood.watch.1 {at("11:00")} {at("11:50")} adams")
    publish("EXTEND flood.watch.1 {at("11:10")} {at("15:00")} boone")
    publish("EXTEND flood.watch.1 {at("11:25")} {at("11:30")} clay")
    expect send("ann", "CANCEL flood.watch.1 {at("11:20")} *") == "OK changed=boone"
    move_clock(-20m)
    expect ticker_of("adams,boone,clay") == "NO WARNINGS IN FORCE"
  })
}

test "after a restart, a star still keeps a late bulletin out of a county that it never reached" {
  with_broker(() => {
    if each(true, false) { publish(flood()) }

    publish("CANCEL flood.watch.1 {at("11:20")} *")
    power_loss()
    start([])
    log_in("bo")
    expect send("bo", "EXTEND flood.watch.1 {at("11:10")} {at("15:00")} adams,boone")
      == "OK late=adams,boone"
    expect ticker_of("adams,boone") == "NO WARNINGS IN FORCE"
  })
}

test "whatever fails, a star takes effect in every county or in none, and a confirmed one is kept" {
  with_broker(() => {
    publish(flood("adams,boone"))
    reply = simulate(() => send("ann", "CANCEL flood.watch.1 {at("11:20")} *"))
    wait(1m)
    power_loss()
    start([])

    // Clay shows whether the star itself was saved along with the others' cancellations.
    log_in("again")
    probe = send("again", "EXTEND flood.watch.1 {at("11:00")} {at("15:00")} adams,boone,clay")
    everywhere = ("OK late=adams,boone,clay", "NO WARNINGS IN FORCE")
    nowhere = (
      "OK changed=clay unchanged=adams,boone",
      "FLOOD WATCH until Jan 9 15:00Z: ADAMS, BOONE, CLAY",
    )
    ticker = ticker_of("adams,boone,clay")
    outcome = (probe[..], ticker[..])
    match reply {
      "OK changed=adams,boone" => { expect outcome == everywhere }
      "ERR full" => { expect outcome == nowhere }
      else => {
        expect reply is "ERR down" | ""
        expect outcome == everywhere or outcome == nowhere
      }
    }
  })
}

test "when a star races an older extension, the warning ends everywhere and the replies agree" {
  with_broker(() => {
    publish(flood())
    requests: List<Text> = [
      "CANCEL flood.watch.1 {at("11:20")} *",
      "EXTEND flood.watch.1 {at("11:10")} {at("15:00")} boone",
    ]
    for i in 0..2 { log_in("client-{i}") }
    replies = simulate(only: [], () => tasks.map_index(2, i => send("client-{i}", requests[i])))
    expect replies == ["OK changed=adams", "OK late=boone"]
      or replies == ["OK changed=adams,boone", "OK changed=boone"]
    expect ticker_of("adams,boone") == "NO WARNINGS IN FORCE"
  })
}
