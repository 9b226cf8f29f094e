# What the scripts here share: the built broker, and clients that talk to it over real sockets. The
# test runner sets PROGRAM and PORT, and starts each script in an empty folder.
import datetime
import os
import pathlib
import secrets
import socket
import subprocess
import sys
import tempfile
import time

PROGRAM = os.environ["PROGRAM"]
PORT = int(os.environ["PORT"])
TOKENS = {"ann": secrets.token_hex(16), "bo": secrets.token_hex(16)}

# The limits that README.md gives.
MAX_LINE = 64 << 10
MAX_PAIRS_WITHOUT_CANCELS = 250_000
MAX_PAIRS = 260_000


def run(*tests):
    for test in tests:
        print(test.__name__, flush=True)
        began = time.time()
        test()
        print(f"  passed in {time.time() - began:.2f}s", flush=True)


def from_now(seconds):
    moment = datetime.datetime.now(datetime.timezone.utc) + datetime.timedelta(seconds=seconds)
    return moment.isoformat()


def login(name="ann"):
    return f"LOGIN {TOKENS[name]}\n"


class Broker:
    """Runs for the length of a `with` block, and begins with no data. `station` is a file's text."""

    def __init__(self, station=None, memory=None):
        self.folder = pathlib.Path(tempfile.mkdtemp(dir="."))
        self.environment = {**os.environ, "FORECASTERS": ",".join(map(":".join, TOKENS.items()))}
        if memory:
            self.environment["STET_MEMORY"] = memory
        self.start(station)

    def __enter__(self):
        return self

    def __exit__(self, failure, *_):
        self.kill()
        if failure:
            print("The broker's log ended with:", self.log()[-2_000:], sep="\n", file=sys.stderr)

    def start(self, station=None):
        command = [PROGRAM, "--listen", f"127.0.0.1:{PORT}", "--data", self.folder / "data"]
        if station:
            (self.folder / "station").write_text(station, encoding="utf-8")
            command += ["--station", self.folder / "station"]
        with open(self.folder / "log", "a") as log:
            self.process = subprocess.Popen(command, env=self.environment, stdout=subprocess.PIPE, stderr=log)
        assert self.process.stdout.readline().startswith(b"listening"), f"it didn't start: {self.log()}"

    def kill(self):
        self.process.kill()
        self.process.wait()

    def kill_and_restart(self):
        self.kill()
        self.start()

    def shut_down(self):
        self.process.terminate()
        assert self.process.wait(30) == 0

    def log(self):
        return (self.folder / "log").read_text()


class Client:
    def __init__(self, text=""):
        self.socket = socket.create_connection(("127.0.0.1", PORT), timeout=60)
        self.input = self.socket.makefile(encoding="utf-8")
        self.send(text)

    def send(self, text):
        self.socket.sendall(text.encode())

    def read_line(self):
        return self.input.readline().rstrip("\n")

    def read_to_end(self):
        """Waits for the broker to hang up."""
        return self.input.read()

    def ask(self, line):
        self.send(f"{line}\n")
        return self.read_line()

    def expect(self, line, expected):
        reply = self.ask(line)
        assert reply == expected, (line[:120], reply[:120], expected[:120])

    def finish_sending(self):
        """Closes only the sending side, and returns all that arrives afterwards."""
        self.socket.shutdown(socket.SHUT_WR)
        return self.read_to_end()

    def close(self):
        self.input.close()
        self.socket.close()


class Forecaster(Client):
    def __init__(self):
        super().__init__()
        self.expect(login().rstrip(), "OK")

    def add_pairs(self, count):
        """Starts wind watches, by the longest lines, and returns counties that cover them all."""
        counties = [f"c{i:04}" for i in range(10_000)]
        for number, done in enumerate(range(0, count, len(counties))):
            area = ",".join(counties[: count - done])
            line = f"START wind.watch.{number} {from_now(0)} {from_now(3600 + number)} {area}"
            self.expect(line.ljust(MAX_LINE), f"OK changed={area}")
        return counties


class Screen(Client):
    """`shown` has the ending time for each county and warning, as of the last update that was read."""

    def __init__(self, counties=None, channel=None):
        super().__init__()
        self.expect(f"CHANNEL {channel}" if channel else "SUBSCRIBE " + ",".join(counties), "OK")
        self.shown = {}
        self.read_update()

    def read_update(self):
        for line in self.input:
            kind, _, rest = line.rstrip("\n").partition(" ")
            if kind == "TICKER":
                self.ticker = rest
                return
            county, warning, detail = rest.split()
            if kind == "SHOW":
                self.shown[county, warning] = detail
            else:
                del self.shown[county, warning]
        raise AssertionError("the broker hung up")

    def expect_no_update(self):
        self.expect("PING", "PONG")

    def expect_same_as(self, other):
        assert (self.shown, self.ticker) == (other.shown, other.ticker)
