#!/usr/bin/env python3
"""Plays on from data that was saved before a rope had `is_going_down`. Ann and Bob have two
expeditions in it, both at the call of day 1, 18:00, which is Red's turn-around time. In "In camp",
Red is at camp 1 and has the line already. In "Climbing", it's below its return_to, and hasn't."""
import http.client
import json
import os
import pathlib
import subprocess

LINE = "Turned around at the agreed time."
EVENING = {"day": 1, "hour": 18}


def call(token, method, path, body=None):
    connection = http.client.HTTPConnection("127.0.0.1", int(os.environ["PORT"]), timeout=60)
    headers = {"content-type": "application/json"}
    if token:
        headers["authorization"] = f"Bearer {token}"
    connection.request(method, path, None if body is None else json.dumps(body), headers)
    response = connection.getresponse()
    content = response.read()
    connection.close()
    assert response.status < 300, (method, path, response.status, content[:200])
    return json.loads(content)


def turn_arounds(leader, path):
    return [line["at"] for line in call(leader, "GET", f"{path}/logbook")["lines"] if line["text"] == LINE]


def main():
    subprocess.run(["tar", "-xzf", pathlib.Path(__file__).parent / "saved/at_turn_around.tgz"], check=True)
    server = subprocess.Popen([os.environ["PROGRAM"]], stdout=subprocess.PIPE, stderr=subprocess.DEVNULL)
    try:
        assert server.stdout.readline(), "the server didn't start"
        base, red = [
            call(None, "POST", "/login", {"name": name, "password": "a long password"})["token"]
            for name in ["ann", "bob"]
        ]
        ids = {it["name"]: it["id"] for it in call(base, "GET", "/expeditions")["expeditions"]}
        for name, written in [("In camp", [EVENING]), ("Climbing", [])]:
            path = f"/expeditions/{ids[name]}"
            assert turn_arounds(red, path) == written, name
            for player in [base, red]:
                call(player, "POST", f"{path}/ready", EVENING)
            assert turn_arounds(red, path) == [EVENING], name
    finally:
        server.kill()


main()
