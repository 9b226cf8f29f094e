// These tests run the real main on a simulated network, disk and clock.
import tasks
import server/scenarios {
  checkpoint, close, count_writes_containing, kill, move_clock, power_loss, run_command,
  set_disk_fault, start, stored_rows, wait, write_bytes, write_file,
}
import ./model { Cast, Listing, Model, Picture, Place, Sent, Time }
import ./samples
import ./scenes/helpers {
  all_clear, at, flood, lines_of, log_in, publish, receive, send, set_clock, ticker_of, ticker_on,
  with_broker, with_file, with_station, without_file,
}

with scenarios

// Adds as many rulings as are always kept.
fn add_100_000_rulings(issued: Str) {
  counties = List.filled_by(10_000, i => "c{i}").join(",")
  for number in 0..10 { publish("CANCEL fog.watch.{number} {issued} {counties}") }
}

test "old rulings are cleared out, and a late bulletin still revives nothing" {
  with_broker(() => {
    counties = List.filled_by(1_200, i => "c{i}").join(",")
    publish("CANCEL flood.watch.1 {at("11:20")} {counties}")
    add_100_000_rulings(at("11:30"))
    move_clock(24h * 30)
    wait(10m)
    expect stored_rows("rulings").size == 100_000

    expect send("ann", "START flood.watch.1 {at("11:10")} 2027-02-08T11:10:00Z c1")
      == "OK unchanged=c1"
    expect ticker_of("c1") == "NO WARNINGS IN FORCE"
  })
}

test "old rulings that couldn't be cleared out are tried again, and recent ones are kept" {
  with_broker(() => {
    publish("CANCEL flood.watch.1 {at("11:00")} adams")
    publish("START fire.watch.1 {at("12:00")} 2027-02-08T12:00:00Z adams")
    add_100_000_rulings(at("12:00"))
    move_clock(24h * 30 - 1h)
    set_disk_fault(:full)
    since = checkpoint()
    wait(10m)
    expect since.was_logged("can't remove old rulings") and stored_rows("rulings").size == 100_002

    set_disk_fault(:ok)
    wait(10m)
    expect stored_rows("rulings").size == 100_001
    expect ticker_of("adams") == "FIRE WATCH until Feb 8 12:00Z: ADAMS"
  })
}

test "old stars are cleared out, and the newest are kept" {
  set_time_limit(120s)
  with_broker(() => {
    for batch in 0..101 {
      stars = List.filled_by(1_000, i => "CANCEL fog.watch.{batch * 1_000 + i} {at("11:00")} *\n")
      expect write_bytes("ann", stars.join(""), 5s).bytes() == "OK unchanged=*\n".repeat(1_000)
    }

    move_clock(24h * 30)
    wait(10m)
    expect stored_rows("stars").size == 100_000
  })
}

test "after a restart, a star still keeps a late bulletin out of a county that it never reached" {
  with_broker(() => {
    if each(true, false) { publish(flood()) }

    publish("CANCEL flood.watch.1 {at("11:20")} *")
    power_loss()
    start([])
    log_in("bo")
    expect send("bo", "EXTEND flood.watch.1 {at("11:10")} {at("15:00")} adams,boone")
      == "OK late=adams,boone"
    expect ticker_of("adams,boone") == "NO WARNINGS IN FORCE"
  })
}

test "a star doesn't report where a warning is over, and setting the clock back doesn't revive it" {
  with_broker(() => {
    publish("START flood.watch.1 {at("11:00")} {at("11:50")} adams")
    publish("EXTEND flood.watch.1 {at("11:10")} {at("15:00")} boone")
    publish("EXTEND flood.watch.1 {at("11:25")} {at("11:30")} clay")
    expect send("ann", "CANCEL flood.watch.1 {at("11:20")} *") == "OK changed=boone"
    move_clock(-20m)
    expect ticker_of("adams,boone,clay") == "NO WARNINGS IN FORCE"
  })
}

test "whatever fails, a star takes effect in every county or in none, and a confirmed one is kept" {
  with_broker(() => {
    publish(flood("adams,boone"))
    reply = simulate(() => send("ann", "CANCEL flood.watch.1 {at("11:20")} *"))
    wait(1m)
    power_loss()
    start([])

    // Clay shows whether the star itself was saved along with the others' cancellations.
    log_in("again")
    probe = send("again", "EXTEND flood.watch.1 {at("11:00")} {at("15:00")} adams,boone,clay")
    everywhere = ("OK late=adams,boone,clay", "NO WARNINGS IN FORCE")
    nowhere = (
      "OK changed=clay unchanged=adams,boone",
      "FLOOD WATCH until Jan 9 15:00Z: ADAMS, BOONE, CLAY",
    )
    ticker = ticker_of("adams,boone,clay")
    outcome = (probe[..], ticker[..])
    match reply {
      "OK changed=adams,boone" => { expect outcome == everywhere }
      "ERR full" => { expect outcome == nowhere }
      else => {
        expect reply is "ERR down" | ""
        expect outcome == everywhere or outcome == nowhere
      }
    }
  })
}

test "when a star races an older extension, the warning ends everywhere and the replies agree" {
  with_broker(() => {
    publish(flood())
    requests: List<Text> = [
      "CANCEL flood.watch.1 {at("11:20")} *",
      "EXTEND flood.watch.1 {at("11:10")} {at("15:00")} boone",
    ]
    for i in 0..2 { log_in("client-{i}") }
    replies = simulate(only: [], () => tasks.map_index(2, i => send("client-{i}", requests[i])))
    expect replies == ["OK changed=adams", "OK late=boone"]
      or replies == ["OK changed=adams,boone", "OK changed=boone"]
    expect ticker_of("adams,boone") == "NO WARNINGS IN FORCE"
  })
}

test "a bad station file stops the broker before it touches its data, and it says why" {
  with_broker(() => {
    publish(flood())
    power_loss()
    write_file("no_county.txt", "HAZARD flood\n")
    write_file("eleven.txt", "{samples.file}\nCHANNEL south UTC clay\n")
    (file, reason) = each(
      ("missing.txt", "no such file"),
      ("no_county.txt", "no county is listed"),
      ("eleven.txt", "line 11: "),
    )
    writes = count_writes_containing("")
    ended = run_command("--listen 127.0.0.1:8090 --station {file}")
    expect ended.exit_code == 2 and ended.stdout == "" and ended.stderr.contains(reason)
    expect count_writes_containing("") == writes

    // What was saved without a file opens with one.
    write_file("station.txt", samples.file)
    start(with_file)
    expect ticker_of("adams") == "FLOOD WATCH until Jan 9 15:00Z: ADAMS"
  })
}

test "a request with a typo is refused whole, and the connection stays open" {
  with_station(() => {
    expect send("screen", "SUBSCRIBE adams,Booone") == "ERR unlisted booone"
    expect send("screen", "SUBSCRIBE adams") == "OK\n{all_clear}"

    times = "{at("20:50")} {at("22:00")}"
    expect send("ann", "START tornadoe.warning.3 {times} stlouis,adams,booone")
      == "ERR unlisted booone,stlouis,tornadoe"
    expect send("ann", "START tornado.warning.3 {times} adams,booone") == "ERR unlisted booone"
    expect receive("screen") == [] and stored_rows("rulings") == []
    expect send("ann", "START tornado.warning.3 {times} adams") == "OK changed=adams"
  })
}

test "a typo is reported before who sent it or when, as a weaker upgrade is" {
  with_station(() => {
    typo = "START tornado.warning.3 {at("21:30")} {at("22:00")} booone"
    expect send("ann", typo) == "ERR unlisted booone"
    expect send("stranger", "{typo}\nPING") == "ERR unlisted booone\nPONG"

    _ = send("screen", "CHANNEL north")
    expect send("screen", "SUBSCRIBE booone\nCHANNEL east\nSUBSCRIBE boone")
      == "ERR unlisted booone\nERR unlisted east\nERR subscribed"
  })
}

const storm_group = "SEVERE THUNDERSTORM WARNING until Jan 9 3:45 PM CST"
const tornado_group = "TORNADO WARNING until Jan 9 3:30 PM CST: BOONE"

fn storm_upgrade() -> Text {
  "UPGRADE severe_thunderstorm.warning.4 tornado.warning.2 {at("20:40")} {at("21:30")} boone"
}

test "channels follow a storm, and a warning outlives its hazard's place in the file" {
  with_station(() => {
    expect send("north", "CHANNEL east") == "ERR unlisted east"
    expect send("north", "SUBSCRIBE adams,Booone") == "ERR unlisted booone"
    expect send("north", "CHANNEL North") == "OK\n{all_clear}"
    expect send("north", "CHANNEL west") == "ERR subscribed"

    storm = "severe_thunderstorm.warning.4"
    expect send("ann", "START {storm} {at("20:30")} {at("21:45")} adams,boone,st_louis")
      == "OK changed=adams,boone,st_louis"
    expect receive("north") == [
      "SHOW adams {storm} {at("21:45")}",
      "SHOW boone {storm} {at("21:45")}",
      "SHOW st_louis {storm} {at("21:45")}",
      "TICKER {storm_group}: ADAMS, BOONE, ST. LOUIS",
    ]

    expect send("ann", storm_upgrade()) == "OK changed=boone"
    expect receive("north") == [
      "SHOW boone tornado.warning.2 {at("21:30")}",
      "DROP boone {storm} upgraded",
      "TICKER {tornado_group} | {storm_group}: ADAMS, ST. LOUIS",
    ]

    times = "{at("20:50")} {at("22:00")}"
    expect send("ann", "UPGRADE tornado.warning.2 flood.emergency.1 {times} boone") == "ERR weaker"
    expect send("ann", "START tornadoe.warning.3 {times} stlouis,adams,booone")
      == "ERR unlisted booone,stlouis,tornadoe"
    expect receive("north") == []

    expect send("ann", "START tornado.warning.3 {times} boone,dona_ana")
      == "OK changed=boone,dona_ana"
    expect send("west", "CHANNEL west").lines() == [
      "OK",
      "SHOW boone tornado.warning.2 {at("21:30")}",
      "SHOW boone tornado.warning.3 {at("22:00")}",
      "SHOW dona_ana tornado.warning.3 {at("22:00")}",
      "TICKER TORNADO WARNING until Jan 9 3:00 PM MST: BOONE, DOÑA ANA",
    ]
    expect ticker_of("boone")
      == "TORNADO WARNING until Jan 9 21:30Z: BOONE | TORNADO WARNING until Jan 9 22:00Z: BOONE"

    publish("CANCEL tornado.warning.3 {at("20:55")} boone")
    expect receive("west") == [
      "DROP boone tornado.warning.3 canceled",
      "TICKER TORNADO WARNING until Jan 9 2:30 PM MST: BOONE"
        + " | TORNADO WARNING until Jan 9 3:00 PM MST: DOÑA ANA",
    ]

    // The file is only read at the start.
    write_file("station.txt", samples.file.replace("HAZARD tornado\n", ""))
    expect ticker_on("north") == "{tornado_group} | {storm_group}: ADAMS, ST. LOUIS"
    start([])
    expect ticker_on("north") == "{storm_group}: ADAMS, ST. LOUIS | {tornado_group}"

    log_in("bo")
    expect send("bo", "EXTEND tornado.warning.2 {times} boone") == "ERR unlisted tornado"
    expect send("bo", "CANCEL tornado.warning.2 {at("20:58")} boone") == "OK changed=boone"
  })
}

test "on the night that the clocks go back, each ending time has its own offset" {
  with_station(() => {
    set_clock("2027-11-07T04:00:00Z")
    for (county, end) in [("st_louis", "05:00:30"), ("adams", "06:30:00"), ("boone", "07:30:00")] {
      publish("START flood.warning.1 2027-11-07T04:00:00Z 2027-11-07T{end}Z {county}")
    }

    expect ticker_on("north")
      == [
        "FLOOD WARNING until Nov 7 12:00:30 AM CDT: ST. LOUIS",
        "FLOOD WARNING until Nov 7 1:30 AM CDT: ADAMS",
        "FLOOD WARNING until Nov 7 1:30 AM CST: BOONE",
      ].join(" | ")
  })
}

test "without a station file, any name will do, danger doesn't count, and there are no channels" {
  with_broker(clock: "21:00", () => {
    expect send("ann", storm_upgrade()) == "ERR weaker"
    expect send("ann", "START tornado.warning.3 {at("20:50")} {at("22:00")} booone")
      == "OK changed=booone"
    expect send("screen", "CHANNEL north\nPING") == "ERR unlisted north\nPONG"
  })
}

test "a star cancels a warning wherever it has spread, and nothing else" {
  with_station(() => {
    write_file("station.txt", "{samples.file}\nCOUNTY clay CLAY\n")
    start([])
    log_in("bo")
    _ = send("north", "CHANNEL north")
    for (bulletin, counties) in [
      ("START tornado.watch.1 {at("20:00")} {at("23:00")}", "adams,boone,clay"),
      ("EXTEND tornado.watch.1 {at("20:10")} {at("23:00")}", "st_louis"),
      ("START tornado.watch.2 {at("20:15")} {at("23:30")}", "boone"),
      ("START flood.warning.1 {at("20:20")} {at("22:00")}", "adams"),
      ("CANCEL tornado.watch.1 {at("20:25")}", "clay"),
    ] {
      expect send("bo", "{bulletin} {counties}") == "OK changed={counties}"
    }

    _ = receive("north")
    watch_in_boone = "TORNADO WATCH until Jan 9 5:30 PM CST: BOONE"
    expect send("bo", "CANCEL tornado.watch.1 {at("20:30")} *") == "OK changed=adams,boone,st_louis"
    expect receive("north") == [
      "DROP adams tornado.watch.1 canceled",
      "DROP boone tornado.watch.1 canceled",
      "DROP st_louis tornado.watch.1 canceled",
      "TICKER FLOOD WARNING until Jan 9 4:00 PM CST: ADAMS | {watch_in_boone}",
    ]

    // A repeat or a wrong number stands out.
    expect send("bo", "CANCEL tornado.watch.1 {at("20:30")} *") == "OK unchanged=*"
    expect send("bo", "CANCEL tornado.watch.9 {at("20:30")} *") == "OK unchanged=*"
    expect receive("north") == []

    // A star gives way to a newer bulletin, whichever arrives first.
    flood_in_boone = "FLOOD WARNING until Jan 9 4:30 PM CST: BOONE"
    expect send("bo", "EXTEND flood.warning.1 {at("20:50")} {at("22:30")} boone")
      == "OK changed=boone"
    _ = receive("north")
    expect send("bo", "CANCEL flood.warning.1 {at("20:40")} *") == "OK changed=adams late=boone"
    expect receive("north")
      == ["DROP adams flood.warning.1 canceled", "TICKER {flood_in_boone} | {watch_in_boone}"]

    watch_in_st_louis = "TORNADO WATCH until Jan 9 5:00 PM CST: ST. LOUIS"
    expect send("bo", "START tornado.watch.1 {at("20:55")} {at("23:00")} st_louis")
      == "OK changed=st_louis"
    expect receive("north") == [
      "SHOW st_louis tornado.watch.1 {at("23:00")}",
      "TICKER {flood_in_boone} | {watch_in_st_louis} | {watch_in_boone}",
    ]

    // It doesn't follow an upgrade.
    expect send("bo", "UPGRADE tornado.watch.2 tornado.warning.5 {at("20:56")} {at("21:30")} boone")
      == "OK changed=boone"
    _ = receive("north")
    expect send("bo", "CANCEL tornado.watch.2 {at("20:57")} *") == "OK unchanged=*"
    expect receive("north") == []
    expect ticker_on("north") == "{tornado_group} | {flood_in_boone} | {watch_in_st_louis}"

    times = "{at("20:58")} {at("23:00")}"
    for misplaced in [
      "CANCEL flood.warning.1 {at("20:58")} boone,*",
      "SUBSCRIBE *",
      "START flood.warning.1 {times} *",
      "EXTEND flood.warning.1 {times} *",
      "UPGRADE flood.warning.1 flood.emergency.1 {times} *",
    ] {
      expect send("bo", misplaced) == "ERR county"
    }

    expect send("bo", "CANCEL flood.warning.1 {at("21:02")} *") == "ERR future"
    expect send("stranger", "CANCEL flood.warning.1 {at("20:58")} *") == "ERR login"
    expect receive("north") == []

    // It reaches a county that has been taken out of the file.
    expect send("bo", "START flood.watch.3 {times} clay,dona_ana") == "OK changed=clay,dona_ana"
    write_file("station.txt", samples.file)
    start([])
    log_in("cy")
    expect send("cy", "CANCEL flood.watch.3 {at("20:59")} *") == "OK changed=clay,dona_ana"
    kill()
    start(without_file)
    expect send("screen", "SUBSCRIBE clay,dona_ana") == "OK\n{all_clear}"
  })
}

type Days = Int where -4_000 <= it <= 4_000

type Step =
  | send(Sent)
  | set_clock(Time)
  | cut_power
  | edit_file(Listing?)
  | run_with_wrong_clock(error: Days, at_start: Bool)

type Steps = List<Step> where it.size <= 30

// Returns each screen's name and counties. The one named "local" is the file's channel.
fn screens_of(plain: Model) -> List<(Text, List<Place>)> {
  var screens: List<(Text, List<Place>)> = [
    ("north", plain.listed([:adams, :clay, :st_louis])),
    ("south", plain.listed([:clayton, :st_louis])),
  ]
  if plain.file is not none { screens.push(("local", plain.listed(model.local_coverage))) }
  screens
}

fn subscribe(connection: Str, coverage: [Place], plain: Model) {
  is_channel = connection == "local"
  counties = coverage.map(place => place.name).join(",")
  reply = send(connection, if is_channel { "CHANNEL local" } else { "SUBSCRIBE {counties}" })
  lines = lines_of(reply)
  expect lines.first() == "OK"
  plain.expect_update(coverage, Picture(), lines[1..], is_channel)
}

fn disconnect(plain: Model) {
  close("ann")
  for (name, _) in screens_of(plain) { close(name) }
}

fn reconnect(plain: Model) {
  log_in("ann")
  for (name, coverage) in screens_of(plain) { subscribe(name, coverage, plain) }
}

test "the running broker matches the model, and wakes a screen just when its board changes" (
  cast: Cast,
  steps: Steps,
) {
  with_broker(() => {
    var plain = Model(cast)
    set_clock(model.text_of(plain.now))
    for (name, coverage) in screens_of(plain) { subscribe(name, coverage, plain) }

    for step in steps {
      before = copy plain
      match step {
        :send(sent) => { expect send("ann", sent.line(cast)) == plain.publish(sent) }
        :set_clock(to) => {
          plain.now = to
          set_clock(model.text_of(to))
          wait(1s)
        }
        :cut_power => {
          power_loss()
          disconnect(plain)
          start([])
          reconnect(plain)
        }
        :edit_file(listing) => {
          power_loss()
          disconnect(plain)
          plain.file = listing
          if listing is some(file) { write_file("station.txt", file.text()) }
          start(if listing is none { without_file } else { with_file })
          reconnect(plain)
        }

        // Once the clock has been put right, nothing has changed.
        :run_with_wrong_clock(error, at_start) => {
          disconnect(plain)
          if at_start { power_loss() }
          move_clock(24h * error)
          if at_start { start([]) }
          wait(1h, jumps: 4)
          set_clock(model.text_of(plain.now))
          reconnect(plain)
        }
      }

      for (name, coverage) in screens_of(plain) {
        if plain.picture(coverage) == before.picture(coverage) {
          expect receive(name) == []
        } else {
          plain.expect_update(
            coverage,
            before.picture(coverage),
            receive(name),
            is_channel: name == "local",
          )
        }
      }
    }

    subscribe("newcomer", plain.listed(Place.all), plain)

    // What the file left out is still there.
    plain.file = none
    start(without_file)
    subscribe("last", Place.all, plain)
  })
}

// Any write makes the screens that cover its county work out their boards again.
test "a bulletin is written to the store exactly when it rules something new" (
  cast: Cast,
  bulletins: List<Sent>,
) {
  with_broker(() => {
    var plain = Model(cast)
    set_clock(model.text_of(plain.now))
    for sent in bulletins + bulletins {
      before = copy plain
      writes = count_writes_containing("")
      expect send("ann", sent.line(cast)) == plain.publish(sent)
      expect (count_writes_containing("") == writes) == plain.rules_as(before)
    }
  })
}
