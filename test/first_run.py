#!/usr/bin/env python3
# Runs the built broker as a new user would, on the real clock.
import os
import pathlib
import socket
import subprocess
import tempfile
import time

from harness import PORT, PROGRAM, TOKENS, Broker, Forecaster, Screen, from_now, run

EXAMPLE_STATION = pathlib.Path(__file__).resolve().parent.parent / "example.station"


def fail_to_start(**settings):
    """Returns how the broker ended, and what it left in its folder."""
    folder = tempfile.mkdtemp(dir=".")
    environment = {name: value for name, value in os.environ.items() if name != "FORECASTERS"}
    command = [PROGRAM, "--listen", f"127.0.0.1:{PORT}"]
    ended = subprocess.run(command, env=environment | settings, cwd=folder, capture_output=True, text=True, timeout=60)
    assert ended.stdout == "", ended
    return ended, os.listdir(folder)


def without_forecasters_it_stops_before_making_a_data_folder():
    ended, files = fail_to_start()
    assert ended.returncode == 2 and "FORECASTERS" in ended.stderr and files == [], (ended, files)


def it_says_when_its_port_is_taken():
    with socket.create_server(("127.0.0.1", PORT)):
        ended, files = fail_to_start(FORECASTERS=f"ann:{TOKENS['ann']}")
    assert ended.returncode == 1 and "the address is already in use" in ended.stderr, ended
    assert files == ["data"], files


def the_example_station_has_a_channel_in_local_time():
    with Broker(EXAMPLE_STATION.read_text(encoding="utf-8")):
        screen = Screen(channel="north")
        Forecaster().ask(f"START tornado.warning.1 {from_now(0)} {from_now(60)} st_louis")
        screen.read_update()
        assert screen.ticker.startswith("TORNADO WARNING until ")
        assert screen.ticker.endswith(("M CST: ST. LOUIS", "M CDT: ST. LOUIS"))


def a_warning_expires():
    with Broker():
        screen = Screen(["adams"])
        began = time.time()
        Forecaster().ask(f"START hail.warning.1 {from_now(0)} {from_now(5)} adams")
        screen.read_update()
        assert screen.shown
        screen.read_update()
        assert not screen.shown and time.time() - began >= 5


run(
    without_forecasters_it_stops_before_making_a_data_folder,
    it_says_when_its_port_is_taken,
    the_example_station_has_a_channel_in_local_time,
    a_warning_expires,
)
