// Clearing out old rulings and stars.
import server/scenarios { checkpoint, move_clock, set_disk_fault, stored_rows, wait, write_bytes }
import ./helpers { at, publish, send, ticker_of, with_broker }

with scenarios

// Adds as many rulings as are always kept.
fn add_100_000_rulings(issued: Str) {
  counties = List.filled_by(10_000, i => "c{i}").join(",")
  for number in 0..10 { publish("CANCEL fog.watch.{number} {issued} {counties}") }
}

test "old rulings are cleared out, and a late bulletin still revives nothing" {
  with_broker(() => {
    counties = List.filled_by(1_200, i => "c{i}").join(",")
    publish("CANCEL flood.watch.1 {at("11:20")} {counties}")
    add_100_000_rulings(at("11:30"))
    move_clock(24h * 30)
    wait(10m)
    expect stored_rows("rulings").size == 100_000

    expect send("ann", "START flood.watch.1 {at("11:10")} 2027-02-08T11:10:00Z c1")
      == "OK unchanged=c1"
    expect ticker_of("c1") == "NO WARNINGS IN FORCE"
  })
}

test "old rulings that couldn't be cleared out are tried again, and recent ones are kept" {
  with_broker(() => {
    publish("CANCEL flood.watch.1 {at("11:00")} adams")
    publish("START fire.watch.1 {at("12:00")} 2027-02-08T12:00:00Z adams")
    add_100_000_rulings(at("12:00"))
    move_clock(24h * 30 - 1h)
    set_disk_fault(:full)
    since = checkpoint()
    wait(10m)
    expect since.was_logged("can't remove old rulings") and stored_rows("rulings").size == 100_002

    set_disk_fault(:ok)
    wait(10m)
    expect stored_rows("rulings").size == 100_001
    expect ticker_of("adams") == "FIRE WATCH until Feb 8 12:00Z: ADAMS"
  })
}

test "old stars are cleared out, and the newest are kept" {
  set_time_limit(120s)
  with_broker(() => {
    for batch in 0..101 {
      stars = List.filled_by(1_000, i => "CANCEL fog.watch.{batch * 1_000 + i} {at("11:00")} *\n")
      expect write_bytes("ann", stars.join(""), 5s).bytes() == "OK unchanged=*\n".repeat(1_000)
    }

    move_clock(24h * 30)
    wait(10m)
    expect stored_rows("stars").size == 100_000
  })
}
