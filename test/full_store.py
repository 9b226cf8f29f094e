#!/usr/bin/env python3
# Takes the built broker's store up to its limits, which would be too slow in a scene.
import random

from harness import MAX_PAIRS, MAX_PAIRS_WITHOUT_CANCELS, Broker, Forecaster, Screen, from_now, run


def pairs_that_have_ended_still_take_up_room():
    with Broker():
        forecaster = Forecaster()
        forecaster.expect(f"START hail.warning.1 {from_now(-600)} {from_now(-300)} adams", "OK unchanged=adams")
        forecaster.add_pairs(MAX_PAIRS_WITHOUT_CANCELS - 1)
        forecaster.expect(f"CANCEL wind.watch.0 {from_now(0)} c0001", "OK changed=c0001")
        forecaster.expect(f"START hail.warning.2 {from_now(0)} {from_now(300)} adams", "ERR full")


def an_upgrade_that_does_not_fit_is_refused_whole():
    def upgrade(weaker, counties):
        return f"UPGRADE {weaker} ice.warning.1 {from_now(0)} {from_now(3600)} {counties}"

    def expect_refused(line):
        forecaster.expect(line, "ERR full")
        assert Screen(["clay", "clayton"]).shown == screen.shown
        screen.expect_no_update()

    with Broker() as broker:
        forecaster = Forecaster()
        forecaster.expect(f"START ice.watch.1 {from_now(0)} {from_now(3600)} clay,clayton", "OK changed=clay,clayton")
        forecaster.add_pairs(MAX_PAIRS_WITHOUT_CANCELS - 3)
        screen = Screen(["clay", "clayton"])

        # There's room for the stronger warning in one county, but not in both.
        expect_refused(upgrade("ice.watch.1", "clay,clayton"))

        # That used up no room.
        forecaster.expect(upgrade("ice.watch.1", "clay"), "OK changed=clay")
        screen.read_update()
        assert set(screen.shown) == {("clay", "ice.warning.1"), ("clayton", "ice.watch.1")}

        # Now it's full, whether the new pair is the stronger warning's, the weaker's or a start's.
        expect_refused(upgrade("ice.watch.1", "clayton"))
        expect_refused(upgrade("ice.watch.1", "clay,clayton"))
        expect_refused(upgrade("ice.watch.2", "clay"))
        expect_refused(f"START ice.watch.2 {from_now(0)} {from_now(60)} clay")

        # An upgrade that needs no new pair still works.
        forecaster.expect(upgrade("ice.watch.1", "clay"), "OK changed=clay")

        # The refused ones left nothing on the disk either.
        broker.kill_and_restart()
        assert set(Screen(["clayton"]).shown) == {("clayton", "ice.watch.1")}


def a_cancel_has_extra_room_and_a_star_needs_none():
    times = f"{from_now(-600)} {from_now(7200)}"
    with Broker() as broker:
        forecaster = Forecaster()
        forecaster.expect(f"START tornado.warning.1 {times} adams,boone", "OK changed=adams,boone")
        forecaster.expect(f"START flood.warning.1 {times} adams", "OK changed=adams")
        forecaster.add_pairs(MAX_PAIRS_WITHOUT_CANCELS - 3)
        forecaster.expect(
            f"CANCEL tornado.warning.1 {from_now(-300)} adams,boone,clay", "OK changed=adams,boone unchanged=clay"
        )

        broker.kill_and_restart()
        forecaster = Forecaster()
        counties = ",".join(f"n{i:04}" for i in range(9_999))  # These use up the extra room.
        for line, reply in [
            (f"START tornado.warning.1 {from_now(-480)} {from_now(7200)} clay", "OK late=clay"),
            (f"EXTEND flood.warning.1 {from_now(-240)} {from_now(9000)} adams", "OK changed=adams"),
            (f"START tornado.warning.2 {from_now(-180)} {from_now(1800)} clay", "ERR full"),
            (f"CANCEL fog.watch.1 {from_now(-180)} {counties}", f"OK unchanged={counties}"),
            (f"CANCEL flood.warning.1 {from_now(-120)} adams,dane", "ERR full"),
            (f"CANCEL flood.warning.1 {from_now(-120)} *", "OK changed=adams"),
        ]:
            forecaster.expect(line, reply)


def a_bulletin_that_a_star_overrules_needs_no_room():
    with Broker():
        forecaster = Forecaster()
        forecaster.expect(f"CANCEL hail.warning.1 {from_now(-300)} *", "OK unchanged=*")
        forecaster.add_pairs(MAX_PAIRS_WITHOUT_CANCELS)
        forecaster.expect(f"START hail.warning.1 {from_now(-600)} {from_now(7200)} clay", "OK late=clay")
        forecaster.expect(f"START hail.warning.1 {from_now(-120)} {from_now(7200)} clay", "ERR full")


def drawn_bulletins_are_refused_just_when_a_count_of_the_pairs_says_so():
    rng = random.Random(1)
    pairs = set()

    def send(line, named, limit):
        fits = named <= pairs or len(pairs) + len(named - pairs) <= limit
        reply = forecaster.ask(line)
        assert reply.startswith("OK ") if fits else reply == "ERR full", (len(pairs), line[:120], reply[:80])
        if fits:
            pairs.update(named)

    def cancel(warning, counties):
        named = {(warning, county) for county in counties}
        send(f"CANCEL {warning} {from_now(0)} {','.join(counties)}", named, MAX_PAIRS)

    def send_drawn(number):
        watch, warning = f"ice.watch.{number}", f"ice.warning.{number}"
        counties = rng.sample("abcdef", rng.randint(1, 3))
        rest = f"{from_now(0)} {from_now(3600)} {','.join(counties)}"
        named = {(watch, county) for county in counties}
        kind = rng.choice(["START", "EXTEND", "UPGRADE", "CANCEL", "star"])
        if kind == "CANCEL":
            cancel(rng.choice([watch, warning]), counties)
        elif kind == "star":
            send(f"CANCEL {watch} {from_now(0)} *", set(), 0)
        elif kind == "UPGRADE":
            named |= {(warning, county) for county in counties}
            send(f"UPGRADE {watch} {warning} {rest}", named, MAX_PAIRS_WITHOUT_CANCELS)
        else:
            send(f"{kind} {watch} {rest}", named, MAX_PAIRS_WITHOUT_CANCELS)

    with Broker():
        forecaster = Forecaster()
        for limit in [MAX_PAIRS_WITHOUT_CANCELS, MAX_PAIRS]:
            while (room := limit - 20 - len(pairs)) > 0:
                cancel(f"fog.watch.{len(pairs)}", [f"c{i:04}" for i in range(min(room, 10_000))])
            for _ in range(400):
                send_drawn(limit + rng.randrange(6))

    assert len(pairs) == MAX_PAIRS


run(
    pairs_that_have_ended_still_take_up_room,
    an_upgrade_that_does_not_fit_is_refused_whole,
    a_cancel_has_extra_room_and_a_star_needs_none,
    a_bulletin_that_a_star_overrules_needs_no_room,
    drawn_bulletins_are_refused_just_when_a_count_of_the_pairs_says_so,
)
