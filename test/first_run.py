#!/usr/bin/env python3
# Runs the built broker as a new user would, on the real clock.
import pathlib
import time

from harness import Broker, Forecaster, Screen, from_now, run

EXAMPLE_STATION = pathlib.Path(__file__).resolve().parent.parent / "example.station"


def the_example_station_has_a_channel_in_local_time():
    with Broker(EXAMPLE_STATION.read_text(encoding="utf-8")):
        screen = Screen(channel="north")
        Forecaster().ask(f"START tornado.warning.1 {from_now(0)} {from_now(60)} st_louis")
        screen.read_update()
        assert screen.ticker.startswith("TORNADO WARNING until ")
        assert screen.ticker.endswith(("M CST: ST. LOUIS", "M CDT: ST. LOUIS"))


def a_warning_expires():
    with Broker():
        screen = Screen(["adams"])
        began = time.time()
        Forecaster().ask(f"START hail.warning.1 {from_now(0)} {from_now(5)} adams")
        screen.read_update()
        assert screen.shown
        screen.read_update()
        assert not screen.shown and time.time() - began >= 5


run(
    the_example_station_has_a_channel_in_local_time,
    a_warning_expires,
)
