#!/usr/bin/env python3
"""Seven players keep a small server's memory full for 30 seconds, while another game's base camp
sends an order every second. None of its calls may run out just after an order got 507, and they have
to run out again once the seven have left.

    stet build && PROGRAM=tmp/main PORT=8080 slow/timed_calls.py
"""
import concurrent.futures
import contextlib
import json
import pathlib
import sys
import tempfile
import time

sys.path.append(str(pathlib.Path(__file__).resolve().parent.parent / "test"))
from harness import MAX_TEAMS, SMALL_MEMORY, Full, call, order, serving, set_out, sign_up

SECONDS_PER_CALL = 5
LONGEST_MESSAGE = {"to": "Base camp", "text": "x" * 500}
ORDER = order("Team 0", "base", {"day": 24, "hour": 6})


def is_accepted(token, method, path, body=None):
    try:
        call(token, method, path, body)
    except Full:
        return False
    return True


def fill_memory(paths, leader):
    with contextlib.suppress(Full):
        for path in paths:
            for _ in range(1000):
                call(leader, "POST", f"{path}/messages", LONGEST_MESSAGE)


def keep_sending(path, leader, until):
    while time.monotonic() < until:
        is_accepted(leader, "POST", f"{path}/messages", LONGEST_MESSAGE)
        time.sleep(0.05)


class TimedGame:
    def __init__(self, base, leader):
        self.base, self.path = base, set_out(base, leader, seed=7, seconds_per_call=SECONDS_PER_CALL)
        self.refused_at = {}  # For each call, when an order last got 507 in it.

    def present_call(self):
        now = json.dumps(call(self.base, "GET", f"{self.path}/situation")["now"])
        for earlier, at in self.refused_at.items():
            assert earlier == now or time.monotonic() - at >= SECONDS_PER_CALL, f"{earlier} ran out too soon"
        return now

    def send_orders(self, until):
        while time.monotonic() < until:
            if not is_accepted(self.base, "POST", f"{self.path}/orders", ORDER):
                self.refused_at[self.present_call()] = time.monotonic()
            for _ in range(10):
                time.sleep(0.1)
                self.present_call()
        assert self.refused_at, "no order was refused"

    def seconds_to_next_call(self):
        now, began = self.present_call(), time.monotonic()
        while self.present_call() == now:
            assert time.monotonic() - began < SECONDS_PER_CALL + 3, "calls no longer run out"
            time.sleep(0.05)
        return time.monotonic() - began


def play(pool):
    others, players = sign_up("other", MAX_TEAMS + 1), sign_up("player", 2)
    paths = [set_out(*others, seed=7) for _ in range(10)]
    game = TimedGame(*players)
    list(pool.map(lambda leader: fill_memory(paths[1:], leader), others[1:]))

    until = time.monotonic() + 30
    senders = pool.map(lambda leader: keep_sending(paths[0], leader, until), others[1:])
    game.send_orders(until)
    list(senders)

    for path in paths:
        for player in others:
            while not is_accepted(player, "DELETE", f"{path}/seat"):
                assert time.monotonic() < until + 20, "nobody can leave"
                time.sleep(0.1)

    game.seconds_to_next_call()
    call(game.base, "POST", f"{game.path}/orders", ORDER)
    for _ in range(2):
        assert abs(game.seconds_to_next_call() - SECONDS_PER_CALL) < 1


def main():
    with tempfile.TemporaryDirectory() as data, concurrent.futures.ThreadPoolExecutor(MAX_TEAMS) as pool:
        with serving(STET_MEMORY=SMALL_MEMORY, DATA=data):
            play(pool)


main()
