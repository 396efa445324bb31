#!/usr/bin/env python3
"""Seven players keep a small server's memory full for 30 seconds, while another game's base camp
sends an order every second. None of its calls may run out just after an order got 507, and they have
to run out again once the seven have left.

    stet build && PROGRAM=tmp/main PORT=8080 slow/timed_calls.py
"""
import concurrent.futures
import contextlib
import http.client
import json
import os
import subprocess
import tempfile
import threading
import time

TEAMS, SECONDS_PER_CALL = 6, 5
LONGEST_MESSAGE = {"to": "Base camp", "text": "x" * 500}
ORDER = {"to": "Team 0", "goal": "base", "turn_around": {"day": 24, "hour": 6}, "return_to": "base"}


class Client(threading.local):
    def __init__(self):
        self.connection = http.client.HTTPConnection("127.0.0.1", int(os.environ["PORT"]), timeout=60)


client = Client()


class Full(Exception):
    pass


def call(token, method, path, body=None):
    headers = {"content-type": "application/json"}
    if token:
        headers["authorization"] = f"Bearer {token}"
    client.connection.request(method, path, None if body is None else json.dumps(body).encode(), headers)
    response = client.connection.getresponse()
    content = response.read()
    if response.status == 507:
        raise Full(method, path)
    assert response.status < 300, (method, path, response.status, content[:200])
    return json.loads(content) if content else None


def is_accepted(token, method, path, body=None):
    try:
        call(token, method, path, body)
    except Full:
        return False
    return True


def sign_up(name, count):
    return [
        call(None, "POST", "/join", {"name": f"{name}{n}", "password": "a long password"})["token"]
        for n in range(count)
    ]


def set_out(base, *leaders, **settings):
    planned = call(base, "POST", "/expeditions", {"name": "Spring", "seed": 7, **settings})
    for n, leader in enumerate(leaders):
        call(leader, "POST", "/teams", {"invitation": planned["invitation"], "name": f"Team {n}"})
    path = f"/expeditions/{planned['id']}"
    call(base, "POST", f"{path}/start")
    return path


def fill_memory(paths, leader):
    with contextlib.suppress(Full):
        for path in paths:
            for _ in range(1000):
                call(leader, "POST", f"{path}/messages", LONGEST_MESSAGE)


def keep_sending(path, leader, until):
    while time.monotonic() < until:
        is_accepted(leader, "POST", f"{path}/messages", LONGEST_MESSAGE)
        time.sleep(0.05)


class TimedGame:
    def __init__(self, base, leader):
        self.base, self.path = base, set_out(base, leader, seconds_per_call=SECONDS_PER_CALL)
        self.refused_at = {}  # For each call, when an order last got 507 in it.

    def present_call(self):
        now = json.dumps(call(self.base, "GET", f"{self.path}/situation")["now"])
        for earlier, at in self.refused_at.items():
            assert earlier == now or time.monotonic() - at >= SECONDS_PER_CALL, f"{earlier} ran out too soon"
        return now

    def send_orders(self, until):
        while time.monotonic() < until:
            if not is_accepted(self.base, "POST", f"{self.path}/orders", ORDER):
                self.refused_at[self.present_call()] = time.monotonic()
            for _ in range(10):
                time.sleep(0.1)
                self.present_call()
        assert self.refused_at, "no order was refused"

    def seconds_to_next_call(self):
        now, began = self.present_call(), time.monotonic()
        while self.present_call() == now:
            assert time.monotonic() - began < SECONDS_PER_CALL + 3, "calls no longer run out"
            time.sleep(0.05)
        return time.monotonic() - began


def play(pool):
    others, players = sign_up("other", TEAMS + 1), sign_up("player", 2)
    paths = [set_out(*others) for _ in range(10)]
    game = TimedGame(*players)
    list(pool.map(lambda leader: fill_memory(paths[1:], leader), others[1:]))

    until = time.monotonic() + 30
    senders = pool.map(lambda leader: keep_sending(paths[0], leader, until), others[1:])
    game.send_orders(until)
    list(senders)

    for path in paths:
        for player in others:
            while not is_accepted(player, "DELETE", f"{path}/seat"):
                assert time.monotonic() < until + 20, "nobody can leave"
                time.sleep(0.1)

    game.seconds_to_next_call()
    call(game.base, "POST", f"{game.path}/orders", ORDER)
    for _ in range(2):
        assert abs(game.seconds_to_next_call() - SECONDS_PER_CALL) < 1


def main():
    with tempfile.TemporaryDirectory() as data, concurrent.futures.ThreadPoolExecutor(TEAMS) as pool:
        settings = {**os.environ, "STET_MEMORY": "48M", "DATA": data}
        server = subprocess.Popen([os.environ["PROGRAM"]], env=settings, stdout=subprocess.PIPE, stderr=subprocess.DEVNULL)
        try:
            assert server.stdout.readline(), "the server didn't start"
            play(pool)
        finally:
            server.kill()
            server.wait()


main()
