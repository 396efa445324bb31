#!/usr/bin/env python3
"""Plays the largest expedition that the limits allow against the built server: six teams, 120 calls,
12 hazards that are warned of throughout, and 1,000 full-length messages from every player. The
server is killed halfway through. In a second expedition, base camp spends its writings on postponing."""
import http.client
import json
import os
import subprocess
import time

DAYS, CALLS, TEAMS, WRITINGS, WAITING = 30, [4, 9, 14, 19], 6, 1000, 50
LONGEST_TEXT = '"' * 500  # Each of these takes four bytes in the report.
HAZARDS = [
    {
        "above": "camp_1",
        "warned": {"day": 1, "hour": 0},
        "from": {"day": day, "hour": 0},
        "until": {"day": DAYS, "hour": CALLS[-1]},
    }
    for day in range(1, 13)
]


def start_server():
    server = subprocess.Popen([os.environ["PROGRAM"]], stdout=subprocess.PIPE, stderr=subprocess.DEVNULL)
    assert server.stdout.readline(), "the server didn't start"
    return server


def fetch(token, method, path, body=None):
    connection = http.client.HTTPConnection("127.0.0.1", int(os.environ["PORT"]), timeout=60)
    headers = {"content-type": "application/json"}
    if token:
        headers["authorization"] = f"Bearer {token}"
    connection.request(method, path, None if body is None else json.dumps(body), headers)
    response = connection.getresponse()
    content = response.read()
    connection.close()
    assert response.status < 300, (method, path, response.status, content[:200])
    return content


def call(token, method, path, body=None):
    return json.loads(fetch(token, method, path, body))


def sign_up():
    return [
        call(None, "POST", "/join", {"name": f"player{n}", "password": "a long password"})["token"]
        for n in range(TEAMS + 1)
    ]


def gather(players):
    base, *leaders = players
    settings = {"name": "Largest", "days": DAYS, "calls": CALLS, "seed": 3, "hazards": HAZARDS}
    planned = call(base, "POST", "/expeditions", settings)
    teams = {str(n) * 40: leader for n, leader in enumerate(leaders)}
    for name, leader in teams.items():
        call(leader, "POST", "/teams", {"invitation": planned["invitation"], "name": name})
    return f"/expeditions/{planned['id']}", base, teams


def write_everything(path, base, teams):
    """Uses up each player's writings, but for one of base camp's orders to each team."""
    for n in range(WRITINGS):
        name = list(teams)[n % TEAMS]
        if n >= TEAMS:
            call(base, "POST", f"{path}/messages", {"to": name, "text": LONGEST_TEXT})
        for leader in teams.values():
            call(leader, "POST", f"{path}/messages", {"to": "Base camp", "text": LONGEST_TEXT})


def play_calls(path, players, count):
    situation = call(players[0], "GET", f"{path}/situation")
    for _ in range(count):
        now = situation["now"]
        for player in players:
            situation = call(player, "POST", f"{path}/ready", now)
    return situation


def postpone_everything(players):
    """Each request moves all six teams. The last 50 have to wait, as do 50 messages from each team."""
    path, base, teams = gather(players)
    call(base, "POST", f"{path}/start")
    each_round = (WRITINGS - WAITING) // 2 - TEAMS
    for _ in range(2):
        for name in teams:
            order = {"to": name, "goal": "base", "turn_around": {"day": 2, "hour": 0}, "return_to": "base"}
            call(base, "POST", f"{path}/orders", order)
        for _ in range(each_round):
            call(base, "POST", f"{path}/postpone", {"hours": 1})

    call(base, "PUT", f"{path}/radio", {"listen_at": CALLS[2:]})
    play_calls(path, players, 1)
    for _ in range(WAITING):
        for leader in teams.values():
            call(leader, "POST", f"{path}/messages", {"to": "Base camp", "text": LONGEST_TEXT})
        began = time.monotonic()
        waiting = call(base, "POST", f"{path}/postpone", {"hours": 1})["radio"]["waiting"]
    print(f"the last postponement in {time.monotonic() - began:.3f} s")
    assert len(waiting) == WAITING * TEAMS

    days, hour = divmod(each_round + WAITING, 24)
    for team in play_calls(path, players, 118)["teams"]:
        assert team["order"]["turn_around"] == {"day": 2 + days, "hour": hour}
    for form in ["report", "report.txt"]:
        content = fetch(base, "GET", f"{path}/{form}")
        assert content.count(b"Postponed") == content.count(b"postponed") == (WRITINGS - 2 * TEAMS) * TEAMS


def main():
    server = start_server()
    try:
        players = sign_up()
        path, base, teams = gather(players)
        call(base, "POST", f"{path}/start")
        write_everything(path, base, teams)
        for name, leader in teams.items():
            call(leader, "PUT", f"{path}/pack", {"food": 5, "fuel": 5, "batteries": 4})
            order = {"to": name, "goal": "camp_1", "turn_around": {"day": 3, "hour": 9}, "return_to": "base"}
            call(base, "POST", f"{path}/orders", order)

        halfway = play_calls(path, players, 60)
        server.kill()
        server.wait()
        server = start_server()
        assert call(players[-1], "GET", f"{path}/situation") == halfway
        assert play_calls(path, players, 59)["is_over"]

        began = time.monotonic()
        content = fetch(base, "GET", f"{path}/report")
        text = fetch(base, "GET", f"{path}/report.txt")
        print(f"reports of {len(content):,} and {len(text):,} bytes in {time.monotonic() - began:.2f} s")

        report = json.loads(content)
        assert len(report["calls"]) == DAYS * len(CALLS)
        assert text.count(b"Heard from") == WRITINGS * len(players)
        assert text.count(b"Warned of") == len(HAZARDS) * len(players)
        supplies = report["supplies"]
        for item, brought in supplies["brought"].items():
            assert brought == supplies["used"][item] + sum(left["stock"][item] for left in supplies["left"])
        assert len(call(base, "GET", f"{path}/logbook")["lines"]) == 200

        for player in players:
            fetch(player, "DELETE", f"{path}/seat")
        postpone_everything(players)
        server.terminate()
        assert server.wait(30) == 0
    finally:
        server.kill()


main()
