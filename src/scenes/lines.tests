// Lines that are malformed, too long, cut off or sent in pieces, and how the broker hangs up.
import server/scenarios { close, send_sigterm, start, stored_rows, wait, write_bytes }
import ./helpers {
  all_clear, at, clay_and_clayton, flood, log_in, publish, receive, send, ticker_of, token,
  with_broker,
}

with scenarios

type Cut = hang_up | stall | shutdown

test "a malformed bulletin leaves the connection open, and a line that isn't a command closes it" {
  with_broker(() => {
    expect send("ann", "START flood.watch.1") == "ERR args"
    reply = write_bytes("ann", "HELLO\nSTART flood.watch.1\n", 1s)
    expect reply.bytes() == "ERR command\n" and reply.is_closed()
  })
}

test "a blank line after a batch of bulletins doesn't lose their replies" {
  with_broker(() => {
    batch = "{flood()}\n\n"
    _ = write_bytes("ann", batch, 0s)
    wait(1s)
    expect receive("ann") == ["OK changed=adams", "ERR command"]
  })
}

test "however the broker hangs up, a client that reads late gets every reply, and the reason" {
  with_broker(() => {
    (greeting, welcome) =
      each(("PING", "PONG"), ("LOGIN {token}", "OK"), ("SUBSCRIBE adams", "OK\n{all_clear}"))
    (last_line, word) = each(
      ("HELLO", "command"),
      ("a".repeat(66_000), "too_long"),
      ("LOGIN wrong", "token"),
      ("CANCEL flood.watch.1 {at("11:20")} adams", "login"),
    )

    // A screen's requests and a forecaster's bulletins don't end the connection.
    if greeting.starts_with("SUBSCRIBE") and word is "token" | "login" { return }
    if greeting.starts_with("LOGIN") and word == "login" { return }

    unread = "PING\n".repeat(each(0, 5_000))
    _ = write_bytes("client", "{greeting}\nPING\n{last_line}\n{unread}", 0s)
    wait(1s)
    reply = write_bytes("client", "", 5s)
    expect reply.bytes() == "{welcome}\nPONG\nERR {word}\n" and reply.is_closed()
  })
}

test "a line that's too long closes the connection" {
  with_broker(() => {
    expect send("ann", "START {"a".repeat(64 << 10)}") == "ERR too_long"
  })
}

test "neither end of a line that's too long is carried out" {
  with_broker(() => {
    publish(flood("clay,clayton"))
    cancel = "CANCEL flood.watch.1 {at("11:20")} clay"
    reply = write_bytes("ann", "{cancel.pad_end((64 << 10) + 1)}{cancel}\n", 1s)
    expect reply.bytes() == "ERR too_long\n" and reply.is_closed()
    expect ticker_of("clay,clayton") == clay_and_clayton
  })
}

test "a bulletin that's cut off changes nothing, even if what's left is a valid one" {
  with_broker(() => {
    publish(flood("clay,clayton"))
    rows = stored_rows("rulings")
    cancel = "CANCEL flood.watch.1 {at("11:20")} clayton"
    part = each(cancel.trim_suffix("ton"), cancel, "{cancel}\r")
    expect write_bytes("ann", part, 1s).bytes().is_empty()
    match each(Cut.all) {
      :hang_up => close("ann")
      :stall => {
        reply = write_bytes("ann", "", 31s)
        expect reply.bytes().is_empty() and reply.is_closed()
      }
      :shutdown => {
        send_sigterm()
        start([])
      }
    }

    wait(1s)
    expect stored_rows("rulings") == rows
    expect ticker_of("clay,clayton") == clay_and_clayton

    log_in("again")
    expect send("again", cancel) == "OK changed=clayton"
  })
}

test "a bulletin that arrives in pieces is carried out once it's whole" {
  with_broker(() => {
    start_line = flood("clay,clayton")
    expect write_bytes("ann", "{start_line}\nCANCEL flood.watch.1 {at("11:20")} clay", 1s).bytes()
      == "OK changed=clay,clayton\n"
    wait(20s)
    expect ticker_of("clay,clayton") == clay_and_clayton

    expect send("ann", "ton") == "OK changed=clayton"
    expect ticker_of("clay,clayton") == "FLOOD WATCH until Jan 9 15:00Z: CLAY"
  })
}
