// Who may publish, and who may stay silent.
import server/scenarios {
  checkpoint, count_writes_containing, send_sigterm, set_disk_fault, start, wait, write_bytes,
}
import ./helpers { at, flood, log_in, publish, send, ticker_of, token, with_broker }

with scenarios

test "a stranger can't publish" {
  with_broker(() => {
    reply = write_bytes("stranger", "{flood()}\n", 1s)
    expect reply.bytes() == "ERR login\n" and reply.is_closed()

    guess = write_bytes("guesser", "LOGIN {token}0\nLOGIN {token}\n{flood()}\n", 1s)
    expect guess.bytes() == "ERR token\n" and guess.is_closed()

    _ = send("screen", "SUBSCRIBE adams")
    expect send("screen", flood()) == "ERR subscribed"
    expect ticker_of("adams") == "NO WARNINGS IN FORCE"
  })
}

test "a wrong token ends a forecaster's connection, and a right one outlasts a stranger's guesses" {
  with_broker(() => {
    reply = write_bytes("ann", "LOGIN wrong\n{flood()}\n", 5s)
    expect reply.bytes() == "ERR token\n" and reply.is_closed()

    for i in 0..40 {
      expect send("guesser-{i}", "LOGIN {i.zero_pad(32)}") == "ERR token"
    }

    log_in("again")
    expect send("again", flood()) == "OK changed=adams"
  })
}

test "each listed token works, and one that's taken off the list doesn't" {
  with_broker(() => {
    others = ["b".repeat(32), "c".repeat(32)]
    send_sigterm()
    start(["FORECASTERS=bo:{others[0]},cy:{others[1]}"])
    expect send("former", "LOGIN {token}") == "ERR token"
    expect send("current", "LOGIN {others[each(0, 1)]}") == "OK"
  })
}

test "a token reaches no reply, log or file, and a near miss is refused like any other" {
  with_broker(() => {
    since = checkpoint()
    for i, guess in [token[..31], token[1..], "{token[..31]}0", token.upper_ascii(), "ann", "x"] {
      reply = write_bytes("guesser-{i}", "LOGIN {guess}\n", 5s)
      expect reply.bytes() == "ERR token\n" and reply.is_closed()
    }

    expect send("typo", "LOGIN {token} again") == "ERR args"
    expect send("typo", "login {token}") == "ERR command"

    // A save that fails is logged, with the forecaster's name.
    log_in("again")
    expect send("again", flood()) == "OK changed=adams"
    set_disk_fault(:full)
    expect send("again", "CANCEL flood.watch.1 {at("11:20")} adams") == "ERR full"
    expect since.was_logged("can't save a bulletin from")

    secret = token[1..31]
    expect since.places_reached(secret) == [] and not since.output().contains(secret)
    expect count_writes_containing(secret) == 0
  })
}

test "a stranger may ping, and is dropped after a minute of silence" {
  with_broker(() => {
    expect send("stranger", "PING") == "PONG"
    expect not write_bytes("stranger", "", 59s).is_closed()
    expect write_bytes("stranger", "", 2s).is_closed()
  })
}

test "a forecaster may stay silent between bulletins" {
  with_broker(() => {
    wait(5m)
    publish(flood())
  })
}
