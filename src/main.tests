// These tests run the real main on a simulated network, disk and clock.
import time
import server/scenarios { checkpoint, move_clock, power_loss, stored_rows, write_bytes }

with scenarios

// Starts the broker, with its clock at noon.
fn with_broker(scenario: fn()) {
  scenarios.run(main, settings: ["--listen", "127.0.0.1:8090"], () => {
    noon = time.parse(at("12:00")) else panic("not a time")
    move_clock(noon - Moment.from_ms(checkpoint().at))
    scenario()
  })
}

fn at(clock: Str) -> Text { "2027-01-09T{clock}:00Z" }

// Sends a line on the named connection, which stays open, and returns what arrives.
fn send(connection: Str, line: Str) -> Text {
  write_bytes(connection, "{line}\n", 5s).bytes().utf8_lossy().trim_end()
}

test "a warning is saved county by county" {
  with_broker(() => {
    expect send("ann", "START flood.watch.1 {at("11:00")} {at("15:00")} adams,boone") == "OK"
    power_loss()
    expect stored_rows("rulings").size == 2
  })
}

test "a malformed bulletin leaves the connection open, and a line that isn't a command closes it" {
  with_broker(() => {
    expect send("ann", "START flood.watch.1") == "ERR args"
    reply = write_bytes("ann", "HELLO\nSTART flood.watch.1\n", 1s)
    expect reply.bytes() == "ERR command\n" and reply.is_closed()
  })
}

test "a line that's too long closes the connection" {
  with_broker(() => {
    expect send("ann", "START {"a".repeat(64 << 10)}") == "ERR too_long"
  })
}
