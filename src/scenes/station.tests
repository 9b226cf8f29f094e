// The station file, and the channels that it lists.
import server/scenarios {
  count_writes_containing, power_loss, run_command, start, stored_rows, write_file,
}
import ../samples
import ./helpers {
  all_clear, at, flood, log_in, publish, receive, send, set_clock, ticker_of, ticker_on,
  with_broker, with_file, with_station,
}

with scenarios

const storm_group = "SEVERE THUNDERSTORM WARNING until Jan 9 3:45 PM CST"
const tornado_group = "TORNADO WARNING until Jan 9 3:30 PM CST: BOONE"

fn storm_upgrade() -> Text {
  "UPGRADE severe_thunderstorm.warning.4 tornado.warning.2 {at("20:40")} {at("21:30")} boone"
}

test "a bad station file stops the broker before it touches its data, and it says why" {
  with_broker(() => {
    publish(flood())
    power_loss()
    write_file("no_county.txt", "HAZARD flood\n")
    write_file("eleven.txt", "{samples.file}\nCHANNEL south UTC clay\n")
    (file, reason) = each(
      ("missing.txt", "no such file"),
      ("no_county.txt", "no county is listed"),
      ("eleven.txt", "line 11: "),
    )
    writes = count_writes_containing("")
    ended = run_command("--listen 127.0.0.1:8090 --station {file}")
    expect ended.exit_code == 2 and ended.stdout == "" and ended.stderr.contains(reason)
    expect count_writes_containing("") == writes

    // What was saved without a file opens with one.
    write_file("station.txt", samples.file)
    start(with_file)
    expect ticker_of("adams") == "FLOOD WATCH until Jan 9 15:00Z: ADAMS"
  })
}

test "a request with a typo is refused whole, and the connection stays open" {
  with_station(() => {
    expect send("screen", "SUBSCRIBE adams,Booone") == "ERR unlisted booone"
    expect send("screen", "SUBSCRIBE adams") == "OK\n{all_clear}"

    times = "{at("20:50")} {at("22:00")}"
    expect send("ann", "START tornadoe.warning.3 {times} stlouis,adams,booone")
      == "ERR unlisted booone,stlouis,tornadoe"
    expect send("ann", "START tornado.warning.3 {times} adams,booone") == "ERR unlisted booone"
    expect receive("screen") == [] and stored_rows("rulings") == []
    expect send("ann", "START tornado.warning.3 {times} adams") == "OK changed=adams"
  })
}

test "a typo is reported before who sent it or when, as a weaker upgrade is" {
  with_station(() => {
    typo = "START tornado.warning.3 {at("21:30")} {at("22:00")} booone"
    expect send("ann", typo) == "ERR unlisted booone"
    expect send("stranger", "{typo}\nPING") == "ERR unlisted booone\nPONG"

    _ = send("screen", "CHANNEL north")
    expect send("screen", "SUBSCRIBE booone\nCHANNEL east\nSUBSCRIBE boone")
      == "ERR unlisted booone\nERR unlisted east\nERR subscribed"
  })
}

test "channels follow a storm, and a warning outlives its hazard's place in the file" {
  with_station(() => {
    expect send("north", "CHANNEL east") == "ERR unlisted east"
    expect send("north", "SUBSCRIBE adams,Booone") == "ERR unlisted booone"
    expect send("north", "CHANNEL North") == "OK\n{all_clear}"
    expect send("north", "CHANNEL west") == "ERR subscribed"

    storm = "severe_thunderstorm.warning.4"
    expect send("ann", "START {storm} {at("20:30")} {at("21:45")} adams,boone,st_louis")
      == "OK changed=adams,boone,st_louis"
    expect receive("north") == [
      "SHOW adams {storm} {at("21:45")}",
      "SHOW boone {storm} {at("21:45")}",
      "SHOW st_louis {storm} {at("21:45")}",
      "TICKER {storm_group}: ADAMS, BOONE, ST. LOUIS",
    ]

    expect send("ann", storm_upgrade()) == "OK changed=boone"
    expect receive("north") == [
      "SHOW boone tornado.warning.2 {at("21:30")}",
      "DROP boone {storm} upgraded",
      "TICKER {tornado_group} | {storm_group}: ADAMS, ST. LOUIS",
    ]

    times = "{at("20:50")} {at("22:00")}"
    expect send("ann", "UPGRADE tornado.warning.2 flood.emergency.1 {times} boone") == "ERR weaker"
    expect send("ann", "START tornadoe.warning.3 {times} stlouis,adams,booone")
      == "ERR unlisted booone,stlouis,tornadoe"
    expect receive("north") == []

    expect send("ann", "START tornado.warning.3 {times} boone,dona_ana")
      == "OK changed=boone,dona_ana"
    expect send("west", "CHANNEL west").lines() == [
      "OK",
      "SHOW boone tornado.warning.2 {at("21:30")}",
      "SHOW boone tornado.warning.3 {at("22:00")}",
      "SHOW dona_ana tornado.warning.3 {at("22:00")}",
      "TICKER TORNADO WARNING until Jan 9 3:00 PM MST: BOONE, DOÑA ANA",
    ]
    expect ticker_of("boone")
      == "TORNADO WARNING until Jan 9 21:30Z: BOONE | TORNADO WARNING until Jan 9 22:00Z: BOONE"

    publish("CANCEL tornado.warning.3 {at("20:55")} boone")
    expect receive("west") == [
      "DROP boone tornado.warning.3 canceled",
      "TICKER TORNADO WARNING until Jan 9 2:30 PM MST: BOONE"
        + " | TORNADO WARNING until Jan 9 3:00 PM MST: DOÑA ANA",
    ]

    // The file is only read at the start.
    write_file("station.txt", samples.file.replace("HAZARD tornado\n", ""))
    expect ticker_on("north") == "{tornado_group} | {storm_group}: ADAMS, ST. LOUIS"
    start([])
    expect ticker_on("north") == "{storm_group}: ADAMS, ST. LOUIS | {tornado_group}"

    log_in("bo")
    expect send("bo", "EXTEND tornado.warning.2 {times} boone") == "ERR unlisted tornado"
    expect send("bo", "CANCEL tornado.warning.2 {at("20:58")} boone") == "OK changed=boone"
  })
}

test "on the night that the clocks go back, each ending time has its own offset" {
  with_station(() => {
    set_clock("2027-11-07T04:00:00Z")
    for (county, end) in [("st_louis", "05:00:30"), ("adams", "06:30:00"), ("boone", "07:30:00")] {
      publish("START flood.warning.1 2027-11-07T04:00:00Z 2027-11-07T{end}Z {county}")
    }

    expect ticker_on("north")
      == [
        "FLOOD WARNING until Nov 7 12:00:30 AM CDT: ST. LOUIS",
        "FLOOD WARNING until Nov 7 1:30 AM CDT: ADAMS",
        "FLOOD WARNING until Nov 7 1:30 AM CST: BOONE",
      ].join(" | ")
  })
}

test "on-air names may differ only by case, and go in the order of the counties' own names" {
  file = """
    HAZARD flood
    COUNTY adams Adams
    COUNTY adams_il ADAMS
    CHANNEL all UTC adams_il,adams
    """
  with_broker(clock: "21:00", station: file, () => {
    expect send("ann", "START flood.watch.1 {at("20:59")} {at("23:00")} adams_il,adams")
      == "OK changed=adams,adams_il"
    expect ticker_on("all") == "FLOOD WATCH until Jan 9 11:00 PM UTC: Adams, ADAMS"
  })
}

test "without a station file, any name will do, danger doesn't count, and there are no channels" {
  with_broker(clock: "21:00", () => {
    expect send("ann", storm_upgrade()) == "ERR weaker"
    expect send("ann", "START tornado.warning.3 {at("20:50")} {at("22:00")} booone")
      == "OK changed=booone"
    expect send("screen", "CHANNEL north\nPING") == "ERR unlisted north\nPONG"
  })
}
