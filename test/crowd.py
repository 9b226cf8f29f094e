#!/usr/bin/env python3
# Runs the built broker with more clients than it has room for, which can't happen in a scene.
import time

from harness import Broker, Client, Screen, from_now, login, run

STATION = "HAZARD tornado\nCOUNTY adams ADAMS\nCOUNTY boone BOONE\nCHANNEL south UTC boone\n"
MEMORY = "128M"
PLACES = 64  # the connections that fit in that
RESERVED = 16  # those that are kept for forecasters

# Every way to hold a connection without being there to publish: what's sent, and how many replies
# to wait for.
LOITERERS = [
    ("", 0),
    ("LOGIN ", 0),
    ("PING\n", 1),
    ("PING\nPI", 1),
    ("LOGIN\n", 1),
    ("CANCEL nonsense\n", 1),
    ("SUBSCRIBE boone\n", 1),
    (login() + "SUBSCRIBE boone\n", 2),
    ("CHANNEL east\n", 1),
    ("CHANNEL south\n", 1),
    (login() + "CHANNEL south\n", 2),
]


def new_screen():
    screen = Screen(["adams"])
    assert not screen.shown and screen.ticker == "NO WARNINGS IN FORCE"
    return screen


def expect_a_warning_to_reach(screen):
    forecaster = Client(f"{login()}START tornado.warning.1 {from_now(0)} {from_now(3600)} adams\n")
    reply = forecaster.read_line()
    assert reply == "OK", reply
    assert forecaster.read_line() == "OK changed=adams"
    assert screen.read_line().startswith("SHOW adams tornado.warning.1 ")


def screens_can_have_all_but_the_forecasters_places():
    with Broker(STATION, MEMORY):
        # A forecaster who pings first is only a guest until it has logged in.
        early = Client("PING\n" + login())
        assert early.read_line() == "PONG" and early.read_line() == "OK"

        screens = [new_screen() for _ in range(PLACES - RESERVED)]
        for _ in range(PLACES):
            assert Client("SUBSCRIBE boone\n").read_to_end() == "ERR busy\n"
        assert Client("LOGIN\nPING\n").read_to_end() == "ERR args\nERR busy\n"

        # A screen that leaves frees its place.
        assert screens.pop().finish_sending() == ""
        screens.append(new_screen())

        expect_a_warning_to_reach(screens[0])


def whoever_else_is_connected_a_forecaster_gets_in_and_a_screen_stays():
    for kinds in [[kind] for kind in LOITERERS] + [LOITERERS]:
        print("  a crowd that sends", [text.replace(login(), "LOGIN token\n") for text, _ in kinds], flush=True)
        with Broker(STATION, MEMORY):
            screen = new_screen()
            crowd = []
            for i in range(2 * PLACES):
                text, replies = kinds[i % len(kinds)]
                crowd.append(Client(text))
                for _ in range(replies):
                    crowd[-1].read_line()

            # A new client has five seconds for its first line.
            if any(replies == 0 for _, replies in kinds):
                time.sleep(6)
            expect_a_warning_to_reach(screen)


run(
    screens_can_have_all_but_the_forecasters_places,
    whoever_else_is_connected_a_forecaster_gets_in_and_a_screen_stays,
)
