// What an OK promises, through crashes and with a slow, full or failing disk.
import tasks
import server/scenarios { kill, power_loss, set_disk_fault, start, wait, write_bytes }
import ./helpers {
  all_clear, at, clay_and_clayton, flood, log_in, picture, publish, receive, send, ticker_of,
  warnings_in, with_broker,
}

with scenarios

test "a warning survives a power failure" {
  with_broker(() => {
    publish(flood("adams,boone"))
    power_loss()
    start([])
    expect ticker_of("adams,boone") == "FLOOD WATCH until Jan 9 15:00Z: ADAMS, BOONE"
  })
}

test "a cancellation is remembered after a restart" {
  with_broker(() => {
    publish("CANCEL flood.watch.1 {at("11:20")} adams")
    power_loss()
    start([])
    log_in("bo")
    expect send("bo", flood()) == "OK late=adams"
  })
}

test "nobody hears of a bulletin until it's on disk" {
  with_broker(() => {
    _ = send("screen", "SUBSCRIBE adams")
    set_disk_fault(:slow(4s))
    expect write_bytes("ann", "{flood()}\n", 1s).bytes().is_empty()
    expect receive("screen") == [] and ticker_of("adams") == "NO WARNINGS IN FORCE"

    wait(10s)
    expect receive("ann") == ["OK changed=adams"]
    expect picture(receive("screen")) == ["adams flood.watch.1 {at("15:00")}"]
  })
}

test "a repeat isn't confirmed before the bulletin that it repeats is on disk" {
  with_broker(() => {
    log_in("bo")
    set_disk_fault(:slow(4s))
    expect write_bytes("ann", "{flood()}\n", 1s).bytes().is_empty()
    expect write_bytes("bo", "{flood()}\n", 1s).bytes().is_empty()
    expect write_bytes("bo", "", 10s).bytes() == "OK unchanged=adams\n"
    power_loss()
    set_disk_fault(:ok)
    start([])
    expect warnings_in("adams") == ["adams flood.watch.1 {at("15:00")}"]
  })
}

test "a confirmed repeat survives a power failure, though the first try was never synced" {
  with_broker(() => {
    set_disk_fault(each(:slow(4s), :error))
    expect not write_bytes("ann", "{flood()}\n", 1s).bytes().starts_with("OK")
    kill()
    set_disk_fault(:ok)
    start([])

    log_in("bo")
    expect send("bo", flood()).starts_with("OK")
    power_loss()
    start([])
    expect warnings_in("adams") == ["adams flood.watch.1 {at("15:00")}"]
  })
}

test "if a bulletin can't be saved, a repeat that was waiting behind it isn't confirmed" {
  with_broker(() => {
    for i in 0..2 { log_in("client-{i}") }
    set_disk_fault(each(:full, :error))
    replies = simulate(only: [], () => tasks.map_index(2, i => send("client-{i}", flood())))
    expect replies.all(reply => not reply.starts_with("OK"))
    expect not send("ann", flood()).starts_with("OK")
  })
}

test "a bulletin that can't be saved is shown to nobody, and warnings still expire" {
  with_broker(() => {
    publish("START flood.watch.1 {at("11:00")} {at("12:01")} adams")
    _ = send("screen", "SUBSCRIBE adams")
    set_disk_fault(:full)
    bulletin = "START fire.watch.1 {at("11:00")} {at("15:00")} adams"
    expect send("ann", bulletin) == "ERR full"
    wait(1m)
    expect receive("screen") == ["DROP adams flood.watch.1 expired", all_clear]

    set_disk_fault(:ok)
    expect send("ann", bulletin) == "OK changed=adams"
  })
}

test "an upgrade that finds the disk full leaves the weaker warning, even after a crash" {
  with_broker(() => {
    publish(flood("clay,clayton"))
    _ = send("screen", "SUBSCRIBE clay,clayton")
    set_disk_fault(:full)
    upgrade = "UPGRADE flood.watch.1 flood.warning.1 {at("11:30")} {at("16:00")} clay,clayton"
    expect send("ann", upgrade) == "ERR full"
    expect receive("screen") == []

    set_disk_fault(:ok)
    wait(1m)
    expect receive("screen") == []
    kill()
    start([])
    expect ticker_of("clay,clayton") == clay_and_clayton
  })
}

test "a bulletin that may have been saved gets down, and not a refusal" {
  with_broker(() => {
    set_disk_fault(:error)
    expect send("ann", flood()) == "ERR down"
  })
}

test "whatever fails, an upgrade happens whole or not at all, and a confirmed one is kept" {
  with_broker(() => {
    publish(flood("adams,boone"))
    upgrade = "UPGRADE flood.watch.1 flood.warning.1 {at("11:30")} {at("16:00")} adams,boone"
    reply = simulate(() => send("ann", upgrade))

    // If the connection broke during a slow save, a new screen may see the upgrade arrive.
    tickers = send("screen", "SUBSCRIBE adams,boone")
      .lines()
      .filter_map(line => { line.strip_prefix("TICKER ").map(ticker => copy ticker) })
    watch = "FLOOD WATCH until Jan 9 15:00Z: ADAMS, BOONE"
    upgraded = "FLOOD WARNING until Jan 9 16:00Z: ADAMS, BOONE"
    match reply {
      "OK changed=adams,boone" => { expect tickers == [upgraded] }
      "ERR full" => { expect tickers == [watch] }
      else => {
        expect reply is "ERR down" | ""
        expect tickers == [watch] or tickers == [upgraded] or tickers == [watch, upgraded]
      }
    }

    // It's always safe to send a bulletin again.
    log_in("again")
    expect send("again", upgrade).starts_with("OK")
    power_loss()
    start([])
    expect ticker_of("adams,boone") == upgraded
  })
}
