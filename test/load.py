#!/usr/bin/env python3
# Runs the built broker on real sockets and a real clock: with many screens, with a full store, across
# a kill, and with station files. The test runner sets PROGRAM and PORT.
import datetime
import os
import pathlib
import random
import secrets
import socket
import subprocess
import time

PORT = int(os.environ["PORT"])
TOKEN = secrets.token_hex(16)
MAX_RULINGS = 250_000
MAX_WITH_CANCELS = 260_000
MAX_LINE = 64 << 10
EXAMPLE = pathlib.Path(__file__).resolve().parent.parent / "example.station"


def start_broker(*options):
    broker = subprocess.Popen(
        [os.environ["PROGRAM"], "--listen", f"127.0.0.1:{PORT}", *options],
        env={**os.environ, "FORECASTERS": f"ann:{TOKEN}"},
        stdout=subprocess.PIPE,
    )
    assert broker.stdout.readline().startswith(b"listening"), "the broker didn't start"
    return broker


def from_now(seconds):
    moment = datetime.datetime.now(datetime.timezone.utc) + datetime.timedelta(seconds=seconds)
    return moment.isoformat()


class Client:
    def __init__(self, first_line):
        self.socket = socket.create_connection(("127.0.0.1", PORT), timeout=60)
        self.input = self.socket.makefile(encoding="utf-8")
        assert self.ask(first_line) == "OK"

    def ask(self, line):
        self.socket.sendall(line.encode() + b"\n")
        return self.input.readline().rstrip("\n")

    def finish_sending(self):
        """The broker has to hang up, with nothing more to say."""
        self.socket.shutdown(socket.SHUT_WR)
        assert self.input.read() == ""


class Screen(Client):
    def __init__(self, counties=None, channel=None):
        super().__init__(f"CHANNEL {channel}" if channel else "SUBSCRIBE " + ",".join(counties))
        self.shown = {}
        self.read_update()

    def read_update(self):
        for line in self.input:
            kind, _, rest = line.rstrip("\n").partition(" ")
            if kind == "TICKER":
                self.ticker = rest
                return
            county, warning, detail = rest.split()
            if kind == "SHOW":
                self.shown[county, warning] = detail
            else:
                del self.shown[county, warning]
        raise AssertionError("the broker hung up")


def many_screens():
    """Returns how many rulings it has added."""
    counties = [f"county_{i}" for i in range(250)]
    coverages = [counties[i : i + 50] for i in range(200)]
    screens = [Screen(coverage) for coverage in coverages]
    forecaster = Client(f"LOGIN {TOKEN}")
    for i in range(200):
        area = counties[i : i + 10]
        reply = forecaster.ask(f"START flood.watch.{i} {from_now(0)} {from_now(3600)} {','.join(area)}")
        assert reply.startswith("OK changed="), reply
        reply = forecaster.ask(f"CANCEL flood.watch.{i} {from_now(0)} {area[0]}")
        assert reply == f"OK changed={area[0]}", reply

    reply = forecaster.ask(f"START fog.advisory.1 {from_now(0)} {from_now(3600)} {','.join(counties)}")
    assert reply.startswith("OK changed="), reply
    for screen, coverage in zip(screens, coverages):
        while "FOG" not in screen.ticker:
            screen.read_update()
        newcomer = Screen(coverage)
        assert (screen.shown, screen.ticker) == (newcomer.shown, newcomer.ticker)
    return 200 * 10 + 250


def repeats_with_large_screens():
    """Needs a fresh store."""
    counties = [f"county_{i:03}" for i in range(254)]
    areas = [",".join(counties[i : i + 10]) for i in range(200)]
    times = f"{from_now(-60)} {from_now(3600)}"
    starts = [f"START flood.warning.{i} {times} {area}" for i, area in enumerate(areas)]
    stars = [f"CANCEL fog.watch.{i} {from_now(0)} *" for i in range(200)]
    forecaster = Client(f"LOGIN {TOKEN}")
    for i, area in enumerate(areas):
        assert forecaster.ask(starts[i]) == f"OK changed={area}"
        assert forecaster.ask(f"CANCEL fog.watch.{i} {from_now(-30)} {counties[0]}").startswith("OK")
        assert forecaster.ask(stars[i]) == "OK unchanged=*"

    screens = [Screen(counties) for _ in range(200)]
    for lines, replies in [
        (starts, [f"OK unchanged={area}" for area in areas]),
        (stars, ["OK unchanged=*"] * 200),
        ([f"CANCEL fog.watch.{i} {from_now(-600)} *" for i in range(200)], ["OK unchanged=*"] * 200),
        (
            [f"CANCEL flood.warning.{i} {from_now(-600)} {area}" for i, area in enumerate(areas)],
            [f"OK late={area}" for area in areas],
        ),
        (
            [f"START fog.watch.{i} {times} {area}" for i, area in enumerate(areas)],
            [f"OK late={area}" for area in areas],
        ),
    ]:
        began = time.time()
        forecaster.socket.sendall("".join(f"{line}\n" for line in lines).encode())
        for reply in replies:
            assert forecaster.input.readline() == f"{reply}\n"
            assert time.time() - began < 2, f"too slow, in the batch that begins {lines[0]}"

    assert all(screen.ask("PING") == "PONG" for screen in screens), "a screen was sent an update"


def expiry():
    screen = Screen(["adams"])
    began = time.time()
    Client(f"LOGIN {TOKEN}").ask(f"START hail.warning.1 {from_now(0)} {from_now(5)} adams")
    screen.read_update()
    assert screen.shown
    screen.read_update()
    assert not screen.shown and time.time() - began >= 5
    return 1


def cut_bulletin():
    """Closes only the sending side, which a simulated client can't do."""
    forecaster = Client(f"LOGIN {TOKEN}")
    reply = forecaster.ask(f"START ice.watch.1 {from_now(0)} {from_now(3600)} clay,clayton")
    assert reply == "OK changed=clay,clayton", reply
    screen = Screen(["clay", "clayton"])

    forecaster.socket.sendall(f"CANCEL ice.watch.1 {from_now(0)} clay".encode())
    forecaster.finish_sending()
    assert Screen(["clay", "clayton"]).shown == screen.shown
    screen.finish_sending()
    return 2


def fill(room):
    """Adds that many rulings by the longest lines, and returns counties that cover them all."""
    counties = [f"c{i:04}" for i in range(10_000)]
    forecaster = Client(f"LOGIN {TOKEN}")
    for number, done in enumerate(range(0, room, len(counties))):
        area = ",".join(counties[: room - done])
        line = f"START wind.watch.{number} {from_now(0)} {from_now(3600 + number)} {area}"
        assert forecaster.ask(line.ljust(MAX_LINE)) == f"OK changed={area}"
    return counties


def upgrades_at_the_limit():
    """Needs ice.watch.1 in Clay and Clayton, and takes the store's last free place."""
    forecaster = Client(f"LOGIN {TOKEN}")
    screen = Screen(["clay", "clayton"])

    def upgrade(weaker, counties):
        return forecaster.ask(f"UPGRADE {weaker} ice.warning.1 {from_now(0)} {from_now(3600)} {counties}")

    def expect_refused(reply):
        assert reply == "ERR full", reply
        assert Screen(["clay", "clayton"]).shown == screen.shown
        assert screen.ask("PING") == "PONG", "the screen was sent an update"

    # There's room for the stronger warning in one county, but not in both.
    expect_refused(upgrade("ice.watch.1", "clay,clayton"))

    # That used up no room.
    assert upgrade("ice.watch.1", "clay") == "OK changed=clay"
    screen.read_update()
    assert set(screen.shown) == {("clay", "ice.warning.1"), ("clayton", "ice.watch.1")}

    # Now it's full, whether the new pair is the stronger warning's, the weaker's or a start's.
    expect_refused(upgrade("ice.watch.1", "clayton"))
    expect_refused(upgrade("ice.watch.1", "clay,clayton"))
    expect_refused(upgrade("ice.watch.2", "clay"))
    expect_refused(forecaster.ask(f"START ice.watch.2 {from_now(0)} {from_now(60)} clay"))

    # An upgrade that needs no new pair still works.
    assert upgrade("ice.watch.1", "clay") == "OK changed=clay"


def cancel_on_a_full_store():
    """Fills a fresh store, and then takes it one pair further."""
    forecaster = Client(f"LOGIN {TOKEN}")
    times = f"{from_now(-600)} {from_now(7200)}"
    assert forecaster.ask(f"START tornado.warning.1 {times} adams,boone") == "OK changed=adams,boone"
    assert forecaster.ask(f"START flood.warning.1 {times} adams") == "OK changed=adams"
    fill(MAX_RULINGS - 3)
    reply = forecaster.ask(f"CANCEL tornado.warning.1 {from_now(-300)} adams,boone,clay")
    assert reply == "OK changed=adams,boone unchanged=clay", reply


def use_up_the_room_for_cancels():
    """Goes on from cancel_on_a_full_store."""
    forecaster = Client(f"LOGIN {TOKEN}")
    counties = ",".join(f"n{i:04}" for i in range(9_999))
    for line, expected in [
        (f"START tornado.warning.1 {from_now(-480)} {from_now(7200)} clay", "OK late=clay"),
        (f"EXTEND flood.warning.1 {from_now(-240)} {from_now(9000)} adams", "OK changed=adams"),
        (f"START tornado.warning.2 {from_now(-180)} {from_now(1800)} clay", "ERR full"),
        (f"CANCEL fog.watch.1 {from_now(-180)} {counties}", f"OK unchanged={counties}"),
        (f"CANCEL flood.warning.1 {from_now(-120)} adams,dane", "ERR full"),
        (f"CANCEL flood.warning.1 {from_now(-120)} *", "OK changed=adams"),
    ]:
        reply = forecaster.ask(line)
        assert reply == expected, (line[:80], reply[:80])


def drawn_bulletins_at_the_limits():
    """Takes a fresh store up to each limit and past it, and counts its pairs along the way."""
    forecaster = Client(f"LOGIN {TOKEN}")
    rng = random.Random(1)
    pairs = set()

    def send(line, named, limit):
        fits = named <= pairs or len(pairs) + len(named - pairs) <= limit
        reply = forecaster.ask(line)
        assert reply.startswith("OK ") if fits else reply == "ERR full", (len(pairs), line[:120], reply[:80])
        if fits:
            pairs.update(named)

    def cancel(warning, counties):
        named = {(warning, county) for county in counties}
        send(f"CANCEL {warning} {from_now(0)} {','.join(counties)}", named, MAX_WITH_CANCELS)

    for limit in [MAX_RULINGS, MAX_WITH_CANCELS]:
        while (room := limit - 20 - len(pairs)) > 0:
            cancel(f"fog.watch.{len(pairs)}", [f"c{i:04}" for i in range(min(room, 10_000))])

        for _ in range(400):
            number = limit + rng.randrange(6)
            watch, warning = f"ice.watch.{number}", f"ice.warning.{number}"
            counties = rng.sample("abcdef", rng.randint(1, 3))
            rest = f"{from_now(0)} {from_now(3600)} {','.join(counties)}"
            named = {(watch, county) for county in counties}
            kind = rng.choice(["START", "EXTEND", "UPGRADE", "CANCEL", "star"])
            if kind == "CANCEL":
                cancel(rng.choice([watch, warning]), counties)
            elif kind == "star":
                send(f"CANCEL {watch} {from_now(0)} *", set(), 0)
            elif kind == "UPGRADE":
                send(f"UPGRADE {watch} {warning} {rest}", named | {(warning, c) for c in counties}, MAX_RULINGS)
            else:
                send(f"{kind} {watch} {rest}", named, MAX_RULINGS)

    assert len(pairs) == MAX_WITH_CANCELS


def largest_star():
    """Fills a fresh store with one warning, under the longest names, and cancels it everywhere."""
    warning = f"{'h' * 40}.emergency.{'9' * 18}"
    counties = [f"{i:040}" for i in range(MAX_RULINGS)]
    forecaster = Client(f"LOGIN {TOKEN}")
    for done in range(0, MAX_RULINGS, 1_500):
        area = ",".join(counties[done : done + 1_500])
        assert forecaster.ask(f"START {warning} {from_now(0)} {from_now(3600)} {area}") == f"OK changed={area}"

    # The star rewrites these too.
    for done in range(MAX_RULINGS, MAX_WITH_CANCELS, 1_000):
        area = ",".join(f"{i:040}" for i in range(done, done + 1_000))
        assert forecaster.ask(f"CANCEL {warning} {from_now(0)} {area}") == f"OK unchanged={area}"

    sample = counties[::250] + counties[-1:]
    screen = Screen(sample)
    assert len(screen.shown) == len(sample)

    # A star needs no new pair, whether or not the store knows its warning.
    assert forecaster.ask(f"CANCEL fog.watch.1 {from_now(0)} *") == "OK unchanged=*"
    assert forecaster.ask(f"CANCEL {warning} {from_now(0)} *") == "OK changed=" + ",".join(counties)
    screen.read_update()
    assert not screen.shown
    return sample


def write_large_station(counties):
    lines = [f"HAZARD hazard_{i}" for i in range(1_000)] + ["HAZARD wind"]
    lines += [f"COUNTY {county} Cañón {county}" for county in counties]
    lines.append("CHANNEL all America/Denver " + ",".join(counties))
    pathlib.Path("large.station").write_text("\n".join(lines), encoding="utf-8")


def largest_channel(subscriber, counties):
    channel = Screen(channel="all")
    assert channel.shown == subscriber.shown
    named = [name for group in channel.ticker.split(" | ") for name in group.split(": ")[1].split(", ")]
    assert sorted(named) == [f"Cañón {county}" for county in counties]


def most_typos():
    typos = [f"x{i:04x}" for i in range(10_900)]
    line = f"START wind.watch.0 {from_now(0)} {from_now(60)} {','.join(reversed(typos))}"
    assert Client(f"LOGIN {TOKEN}").ask(line.ljust(MAX_LINE)) == "ERR unlisted " + ",".join(typos)


def example_station():
    screen = Screen(channel="north")
    Client(f"LOGIN {TOKEN}").ask(f"START tornado.warning.1 {from_now(0)} {from_now(60)} st_louis")
    screen.read_update()
    assert screen.ticker.startswith("TORNADO WARNING until ")
    assert screen.ticker.endswith(("M CST: ST. LOUIS", "M CDT: ST. LOUIS"))


def timed(name, work):
    began = time.time()
    result = work()
    print(f"{name}: {time.time() - began:.2f}s")
    return result


broker = start_broker()
try:
    used = timed("200 screens, 401 bulletins", many_screens) + expiry() + cut_bulletin()
    room = MAX_RULINGS - used - 1
    counties = timed("filling the store", lambda: fill(room))
    upgrades_at_the_limit()
    screen = timed("the largest board", lambda: Screen(counties))
    assert len(screen.shown) == room

    # A warning can still be canceled when the store is full.
    reply = Client(f"LOGIN {TOKEN}").ask(f"CANCEL wind.watch.0 {from_now(0)} c0001")
    assert reply == "OK changed=c0001", reply
    timed("a change to it", screen.read_update)
    assert len(screen.shown) == room - 1

    broker.kill()
    broker.wait()
    broker = timed("restarting", start_broker)
    newcomer = Screen(counties)
    assert (screen.shown, screen.ticker) == (newcomer.shown, newcomer.ticker)

    # The refused upgrades left nothing on the disk either.
    assert set(Screen(["clayton"]).shown) == {("clayton", "ice.watch.1")}

    broker.terminate()
    assert broker.wait(30) == 0

    write_large_station(counties)
    broker = timed("starting with a large station file", lambda: start_broker("--station", "large.station"))
    timed("the largest channel", lambda: largest_channel(screen, counties))
    timed("the most typos", most_typos)
    broker.kill()
    broker.wait()

    broker = start_broker("--data", "fresh", "--station", EXAMPLE)
    example_station()
    broker.kill()
    broker.wait()

    broker = start_broker("--data", "repeated")
    timed("repeats with 200 large screens", repeats_with_large_screens)
    broker.kill()
    broker.wait()

    broker = start_broker("--data", "drawn")
    drawn_bulletins_at_the_limits()
    broker.kill()
    broker.wait()

    broker = start_broker("--data", "full")
    cancel_on_a_full_store()
    broker.kill()
    broker.wait()
    broker = start_broker("--data", "full")
    use_up_the_room_for_cancels()
    broker.kill()
    broker.wait()

    broker = start_broker("--data", "starred")
    sample = timed("the largest star", largest_star)
    broker.kill()
    broker.wait()
    broker = start_broker("--data", "starred")
    assert not Screen(sample).shown
finally:
    broker.kill()
