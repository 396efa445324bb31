#!/usr/bin/env python3
"""Plays the largest expedition that the limits allow against the built server: six teams, 120 calls,
12 hazards that are warned of throughout, and 1,000 full-length messages from every player. The
server is killed halfway through. In a second expedition, base camp spends its writings on postponing."""
import json
import time

from harness import MAX_TEAMS, call, fetch, order, serving, set_out, sign_up

DAYS, CALLS, WRITINGS, WAITING = 30, [4, 9, 14, 19], 1000, 50
LONGEST_NAMES = [str(n) * 40 for n in range(MAX_TEAMS)]
LONGEST_TEXT = '"' * 500  # Each of these takes four bytes in the report.
HAZARDS = [
    {
        "above": "camp_1",
        "warned": {"day": 1, "hour": 0},
        "from": {"day": day, "hour": 0},
        "until": {"day": DAYS, "hour": CALLS[-1]},
    }
    for day in range(1, 13)
]


def set_out_largest(players):
    """Returns the expedition's path, base camp's token, and each leader's by their team's name."""
    path = set_out(*players, team_names=LONGEST_NAMES, days=DAYS, calls=CALLS, seed=3, hazards=HAZARDS)
    return path, players[0], dict(zip(LONGEST_NAMES, players[1:]))


def write_everything(path, base, teams):
    """Uses up each player's writings, but for one of base camp's orders to each team."""
    for n in range(WRITINGS):
        name = list(teams)[n % MAX_TEAMS]
        if n >= MAX_TEAMS:
            call(base, "POST", f"{path}/messages", {"to": name, "text": LONGEST_TEXT})
        for leader in teams.values():
            call(leader, "POST", f"{path}/messages", {"to": "Base camp", "text": LONGEST_TEXT})


def play_calls(path, players, count):
    situation = call(players[0], "GET", f"{path}/situation")
    for _ in range(count):
        now = situation["now"]
        for player in players:
            situation = call(player, "POST", f"{path}/ready", now)
    return situation


def postpone_everything(players):
    """Each request moves all six teams. The last 50 have to wait, as do 50 messages from each team."""
    path, base, teams = set_out_largest(players)
    each_round = (WRITINGS - WAITING) // 2 - MAX_TEAMS
    for _ in range(2):
        for name in teams:
            call(base, "POST", f"{path}/orders", order(name, "base", {"day": 2, "hour": 0}))
        for _ in range(each_round):
            call(base, "POST", f"{path}/postpone", {"hours": 1})

    call(base, "PUT", f"{path}/radio", {"listen_at": CALLS[2:]})
    play_calls(path, players, 1)
    for _ in range(WAITING):
        for leader in teams.values():
            call(leader, "POST", f"{path}/messages", {"to": "Base camp", "text": LONGEST_TEXT})
        began = time.monotonic()
        waiting = call(base, "POST", f"{path}/postpone", {"hours": 1})["radio"]["waiting"]
    print(f"the last postponement in {time.monotonic() - began:.3f} s")
    assert len(waiting) == WAITING * MAX_TEAMS

    days, hour = divmod(each_round + WAITING, 24)
    for team in play_calls(path, players, 118)["teams"]:
        assert team["order"]["turn_around"] == {"day": 2 + days, "hour": hour}
    for form in ["report", "report.txt"]:
        content = fetch(base, "GET", f"{path}/{form}")
        assert content.count(b"Postponed") == content.count(b"postponed") == (WRITINGS - 2 * MAX_TEAMS) * MAX_TEAMS


def main():
    with serving():
        players = sign_up("player", MAX_TEAMS + 1)
        path, base, teams = set_out_largest(players)
        write_everything(path, base, teams)
        for name, leader in teams.items():
            call(leader, "PUT", f"{path}/pack", {"food": 5, "fuel": 5, "batteries": 4})
            call(base, "POST", f"{path}/orders", order(name, "camp_1", {"day": 3, "hour": 9}))

        halfway = play_calls(path, players, 60)

    with serving() as server:
        assert call(players[-1], "GET", f"{path}/situation") == halfway
        assert play_calls(path, players, 59)["is_over"]

        began = time.monotonic()
        content = fetch(base, "GET", f"{path}/report")
        text = fetch(base, "GET", f"{path}/report.txt")
        print(f"reports of {len(content):,} and {len(text):,} bytes in {time.monotonic() - began:.2f} s")

        report = json.loads(content)
        assert len(report["calls"]) == DAYS * len(CALLS)
        assert text.count(b"Heard from") == WRITINGS * len(players)
        assert text.count(b"Warned of") == len(HAZARDS) * len(players)
        supplies = report["supplies"]
        for item, brought in supplies["brought"].items():
            assert brought == supplies["used"][item] + sum(left["stock"][item] for left in supplies["left"])
        assert len(call(base, "GET", f"{path}/logbook")["lines"]) == 200

        for player in players:
            fetch(player, "DELETE", f"{path}/seat")
        postpone_everything(players)
        server.terminate()
        assert server.wait(30) == 0


main()
