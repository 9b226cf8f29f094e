#!/usr/bin/env python3
# Hangs up on the built broker. Only real sockets show what the system keeps after a reset, and a
# simulated client can't close just its sending side.
import pathlib
import random
import signal
import socket
import struct
import subprocess
import time

from harness import PORT, TOKENS, Broker, Client, Forecaster, Screen, from_now, login, run

TIMES = f"{from_now(-60)[:19]}Z {from_now(7200)[:19]}Z"  # in whole seconds


def floods(first, last):
    return "".join(f"START flood.warning.{number} {TIMES} adams\n" for number in range(first, last + 1))


def floods_on_air():
    return sorted(int(warning.removeprefix("flood.warning.")) for _, warning in Screen(["adams"]).shown)


def by_cat(batch):
    pathlib.Path("batch").write_text(batch)
    subprocess.run(["bash", "-c", f"cat batch > /dev/tcp/127.0.0.1/{PORT}"], check=True)


def by_reset(batch):
    sender = Client(batch)
    sender.socket.setsockopt(socket.SOL_SOCKET, socket.SO_LINGER, struct.pack("ii", 1, 0))
    sender.close()


def expect_floods(count, batch, send=by_cat, within=2, senders=("ann",)):
    """On a fresh broker, the batch puts just the first `count` floods on air, and each sender is logged."""
    with Broker() as broker:
        # However busy this machine is, the sender has gone before its first reply.
        broker.process.send_signal(signal.SIGSTOP)
        send(batch)
        broker.process.send_signal(signal.SIGCONT)

        expected = list(range(1, count + 1))
        deadline = time.time() + within
        while floods_on_air() != expected:
            assert time.time() < deadline, f"{len(floods_on_air())} of {count} floods are on air"
            time.sleep(0.05)

        time.sleep(0.3)
        assert floods_on_air() == expected, "the batch went on too far"

    log = broker.log()
    for name in TOKENS:
        assert log.count(f"replies to {name} couldn't be delivered") == senders.count(name), log
    assert not any(token in log for token in TOKENS.values())


def a_batch_goes_on_air_though_its_sender_has_gone():
    expect_floods(3, login() + floods(1, 3))
    expect_floods(50, login() + floods(1, 50))


def a_batch_stops_at_a_line_that_ends_the_connection_or_is_cut_off():
    expect_floods(4, login() + floods(1, 4) + "HELLO\n" + floods(5, 5))
    expect_floods(4, login() + floods(1, 4) + "LOGIN wrong\n" + floods(5, 5))
    expect_floods(4, login() + floods(1, 5).removesuffix("\n"))


def lost_replies_are_logged_once_for_each_forecaster_in_a_batch():
    batch = login("ann") + floods(1, 5) + login("bo") + floods(6, 10) + login("ann") + floods(11, 15)
    expect_floods(15, batch, senders=("ann", "bo"))


def draw_batch(rng):
    """Returns a count of floods, and a batch that puts them on air and is longer than one read."""
    batch = rng.choice(["", "PING\n", "PING\n" * 1_000]) + login()
    count = 0
    while len(batch) < 25_000:
        count += 1
        batch += floods(count, count).rstrip().ljust(rng.choice([0, 0, 5_000])) + rng.choice(["\n", "\r\n"])
        batch += rng.choice(["", "", "PING\n", "CANCEL nonsense\n", login()])

    extra = floods(count + 1, count + 1)
    enders = ["HELLO\n", "\n", "LOGIN wrong\n", "SUBSCRIBE adams\n"]
    return count, batch + rng.choice(["", extra[:-1], extra[:-2]] + [ender + extra for ender in enders])


def drawn_batches_do_the_same():
    for seed in range(20):
        print("  seed", seed, flush=True)
        expect_floods(*draw_batch(random.Random(seed)), send=[by_cat, by_reset][seed % 2], within=30)


def a_forecaster_who_closes_only_the_sending_side_gets_every_reply():
    with Broker() as broker:
        forecaster = Forecaster()
        forecaster.send(floods(1, 50))
        assert forecaster.finish_sending() == "OK changed=adams\n" * 50

    assert "couldn't be delivered" not in broker.log()


def a_bulletin_is_not_finished_by_closing_the_sending_side():
    with Broker():
        forecaster = Forecaster()
        forecaster.expect(f"START ice.watch.1 {TIMES} clay,clayton", "OK changed=clay,clayton")
        screen = Screen(["clay", "clayton"])

        forecaster.send(f"CANCEL ice.watch.1 {from_now(0)} clay")
        assert forecaster.finish_sending() == ""
        assert Screen(["clay", "clayton"]).shown == screen.shown
        assert screen.finish_sending() == ""


run(
    a_batch_goes_on_air_though_its_sender_has_gone,
    a_batch_stops_at_a_line_that_ends_the_connection_or_is_cut_off,
    lost_replies_are_logged_once_for_each_forecaster_in_a_batch,
    drawn_batches_do_the_same,
    a_forecaster_who_closes_only_the_sending_side_gets_every_reply,
    a_bulletin_is_not_finished_by_closing_the_sending_side,
)
