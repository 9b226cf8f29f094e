#!/usr/bin/env python3
# Runs the built broker with many screens, and with the largest requests that its limits allow.
import time

from harness import MAX_LINE, MAX_PAIRS, MAX_PAIRS_WITHOUT_CANCELS, Broker, Forecaster, Screen, from_now, run


def two_hundred_screens_end_up_the_same_as_new_ones():
    counties = [f"county_{i}" for i in range(250)]
    coverages = [counties[i : i + 50] for i in range(200)]
    with Broker():
        screens = [Screen(coverage) for coverage in coverages]
        forecaster = Forecaster()
        for i in range(200):
            area = counties[i : i + 10]
            reply = forecaster.ask(f"START flood.watch.{i} {from_now(0)} {from_now(3600)} {','.join(area)}")
            assert reply.startswith("OK changed="), reply
            forecaster.expect(f"CANCEL flood.watch.{i} {from_now(0)} {area[0]}", f"OK changed={area[0]}")

        reply = forecaster.ask(f"START fog.advisory.1 {from_now(0)} {from_now(3600)} {','.join(counties)}")
        assert reply.startswith("OK changed="), reply
        for screen, coverage in zip(screens, coverages):
            while "FOG" not in screen.ticker:
                screen.read_update()
            screen.expect_same_as(Screen(coverage))


def the_largest_board_follows_a_change_and_survives_a_kill():
    with Broker() as broker:
        counties = Forecaster().add_pairs(MAX_PAIRS_WITHOUT_CANCELS)
        screen = Screen(counties)
        assert len(screen.shown) == MAX_PAIRS_WITHOUT_CANCELS

        Forecaster().expect(f"CANCEL wind.watch.0 {from_now(0)} c0001", "OK changed=c0001")
        screen.read_update()
        assert len(screen.shown) == MAX_PAIRS_WITHOUT_CANCELS - 1

        broker.kill_and_restart()
        screen.expect_same_as(Screen(counties))


def large_station(counties):
    lines = [f"HAZARD hazard_{i}" for i in range(1_000)] + ["HAZARD wind"]
    lines += [f"COUNTY {county} Cañón {county}" for county in counties]
    return "\n".join(lines + ["CHANNEL all America/Denver " + ",".join(counties)])


def the_largest_channel_has_what_a_subscriber_had_before_the_station_file():
    with Broker() as broker:
        counties = Forecaster().add_pairs(MAX_PAIRS_WITHOUT_CANCELS)
        Forecaster().expect(f"CANCEL wind.watch.0 {from_now(0)} c0001", "OK changed=c0001")
        subscriber = Screen(counties)

        broker.shut_down()
        broker.start(large_station(counties))
        channel = Screen(channel="all")
        assert channel.shown == subscriber.shown
        named = [name for group in channel.ticker.split(" | ") for name in group.split(": ")[1].split(", ")]
        assert sorted(named) == [f"Cañón {county}" for county in counties]


def a_line_full_of_typos_has_them_all_named():
    typos = [f"x{i:04x}" for i in range(10_900)]
    line = f"START wind.watch.0 {from_now(0)} {from_now(60)} {','.join(reversed(typos))}"
    with Broker(large_station([f"c{i:04}" for i in range(10_000)])):
        Forecaster().expect(line.ljust(MAX_LINE), "ERR unlisted " + ",".join(typos))


def the_largest_star_cancels_a_full_store_of_the_longest_names():
    warning = f"{'h' * 40}.emergency.{'9' * 18}"
    counties = [f"{i:040}" for i in range(MAX_PAIRS_WITHOUT_CANCELS)]
    sample = counties[::250] + counties[-1:]
    with Broker() as broker:
        forecaster = Forecaster()
        for done in range(0, len(counties), 1_500):
            area = ",".join(counties[done : done + 1_500])
            forecaster.expect(f"START {warning} {from_now(0)} {from_now(3600)} {area}", f"OK changed={area}")

        # The star rewrites these too.
        for done in range(len(counties), MAX_PAIRS, 1_000):
            area = ",".join(f"{i:040}" for i in range(done, done + 1_000))
            forecaster.expect(f"CANCEL {warning} {from_now(0)} {area}", f"OK unchanged={area}")

        screen = Screen(sample)
        assert len(screen.shown) == len(sample)

        # A star needs no new pair, whether or not the store knows its warning.
        forecaster.expect(f"CANCEL fog.watch.1 {from_now(0)} *", "OK unchanged=*")
        forecaster.expect(f"CANCEL {warning} {from_now(0)} *", "OK changed=" + ",".join(counties))
        screen.read_update()
        assert not screen.shown

        broker.kill_and_restart()
        assert not Screen(sample).shown


def repeated_and_overruled_bulletins_are_quick_with_large_screens():
    counties = [f"county_{i:03}" for i in range(254)]
    areas = [",".join(counties[i : i + 10]) for i in range(200)]
    times = f"{from_now(-60)} {from_now(3600)}"
    starts = [f"START flood.warning.{i} {times} {area}" for i, area in enumerate(areas)]
    stars = [f"CANCEL fog.watch.{i} {from_now(0)} *" for i in range(200)]
    older_stars = [f"CANCEL fog.watch.{i} {from_now(-600)} *" for i in range(200)]
    older_cancels = [f"CANCEL flood.warning.{i} {from_now(-600)} {area}" for i, area in enumerate(areas)]
    starts_before_stars = [f"START fog.watch.{i} {times} {area}" for i, area in enumerate(areas)]
    with Broker():
        forecaster = Forecaster()
        for i, area in enumerate(areas):
            forecaster.expect(starts[i], f"OK changed={area}")
            assert forecaster.ask(f"CANCEL fog.watch.{i} {from_now(-30)} {counties[0]}").startswith("OK")
            forecaster.expect(stars[i], "OK unchanged=*")

        screens = [Screen(counties) for _ in range(200)]
        for lines, replies in [
            (starts, [f"OK unchanged={area}" for area in areas]),
            (stars, ["OK unchanged=*"] * 200),
            (older_stars, ["OK unchanged=*"] * 200),
            (older_cancels, [f"OK late={area}" for area in areas]),
            (starts_before_stars, [f"OK late={area}" for area in areas]),
        ]:
            began = time.time()
            forecaster.send("".join(f"{line}\n" for line in lines))
            for reply in replies:
                assert forecaster.read_line() == reply
                assert time.time() - began < 2, f"too slow, in the batch that begins {lines[0]}"

        for screen in screens:
            screen.expect_no_update()


run(
    two_hundred_screens_end_up_the_same_as_new_ones,
    the_largest_board_follows_a_change_and_survives_a_kill,
    the_largest_channel_has_what_a_subscriber_had_before_the_station_file,
    a_line_full_of_typos_has_them_all_named,
    the_largest_star_cancels_a_full_store_of_the_longest_names,
    repeated_and_overruled_bulletins_are_quick_with_large_screens,
)
