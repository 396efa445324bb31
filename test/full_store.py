#!/usr/bin/env python3
"""Seven players fill a small server's memory, and then remove their accounts. That has to give the
room back to everyone else."""
import http.client
import json
import os
import subprocess
import time

TEAMS = 6
LONGEST_TEXT = "x" * 500

connection = http.client.HTTPConnection("127.0.0.1", int(os.environ["PORT"]), timeout=60)


class Full(Exception):
    pass


def call(token, method, path, body=None):
    headers = {"content-type": "application/json"}
    if token:
        headers["authorization"] = f"Bearer {token}"
    connection.request(method, path, None if body is None else json.dumps(body).encode(), headers)
    response = connection.getresponse()
    content = response.read()
    if response.status == 507:
        raise Full(method, path)
    assert response.status < 300, (method, path, response.status, content[:200])
    return json.loads(content) if content else None


def sign_up(name, count):
    return [
        call(None, "POST", "/join", {"name": f"{name}{n}", "password": "a long password"})["token"]
        for n in range(count)
    ]


def set_out(base, *leaders):
    planned = call(base, "POST", "/expeditions", {"name": "Spring"})
    for n, leader in enumerate(leaders):
        call(leader, "POST", "/teams", {"invitation": planned["invitation"], "name": f"Team {n}"})
    path = f"/expeditions/{planned['id']}"
    call(base, "POST", f"{path}/start")
    return path


def write_to_base(path, leaders, count):
    for leader in leaders * count:
        call(leader, "POST", f"{path}/messages", {"to": "Base camp", "text": LONGEST_TEXT})


def leave_messages_waiting(players):
    path = set_out(*players)
    call(players[0], "PUT", f"{path}/radio", {"listen_at": []})
    for player in players:
        call(player, "POST", f"{path}/ready", {"day": 1, "hour": 6})
    write_to_base(path, players[1:], 50)


def has_room_for_full_logbooks(players):
    try:
        write_to_base(set_out(*players), players[1:], 1000)
    except Full:
        return False
    return True


def main():
    settings = {**os.environ, "STET_MEMORY": "48M"}
    server = subprocess.Popen([os.environ["PROGRAM"]], env=settings, stdout=subprocess.PIPE, stderr=subprocess.DEVNULL)
    try:
        assert server.stdout.readline(), "the server didn't start"
        leavers, others = sign_up("leaver", TEAMS + 1), sign_up("other", 3)
        for _ in range(10):
            leave_messages_waiting(leavers)
        assert not all(has_room_for_full_logbooks(leavers) for _ in range(10)), "memory never filled"

        for player in leavers:
            call(player, "DELETE", "/me")

        give_up = time.monotonic() + 20
        while not all(has_room_for_full_logbooks(others) for _ in range(3)):
            assert time.monotonic() < give_up, "the server is still full"
            time.sleep(1)
    finally:
        server.kill()


main()
