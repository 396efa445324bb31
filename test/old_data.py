#!/usr/bin/env python3
"""Opens data that older versions saved, and plays on from it."""
import contextlib
import pathlib
import shutil
import subprocess

from harness import call, fetch, log_in, order, serving

LINE = "Turned around at the agreed time."
EVENING = {"day": 1, "hour": 18}


@contextlib.contextmanager
def serving_saved(archive, names):
    """Runs the server on saved data, and gives the tokens of these members."""
    subprocess.run(["tar", "-xzf", pathlib.Path(__file__).parent / "saved" / archive], check=True)
    try:
        with serving():
            yield [log_in(name) for name in names]
    finally:
        shutil.rmtree("data")


def path_of(player, name):
    ids = {it["name"]: it["id"] for it in call(player, "GET", "/expeditions")["expeditions"]}
    return f"/expeditions/{ids[name]}"


def turn_arounds(leader, path):
    return [line["at"] for line in call(leader, "GET", f"{path}/logbook")["lines"] if line["text"] == LINE]


def check_turn_arounds():
    """The first version saved this. Both expeditions are at the call of day 1,
    18:00, which is Red's turn-around time. In "In camp", Red is at camp 1 and has the line already. In
    "Climbing", it's below its return_to, and hasn't."""
    with serving_saved("at_turn_around.tgz", ["ann", "bob"]) as (base, red):
        for name, written in [("In camp", [EVENING]), ("Climbing", [])]:
            path = path_of(base, name)
            assert turn_arounds(red, path) == written, name
            for player in [base, red]:
                call(player, "POST", f"{path}/ready", EVENING)
            assert turn_arounds(red, path) == [EVENING], name
            assert all(call(player, "GET", f"{path}/situation")["warnings"] == [] for player in [base, red])


def check_finished_game():
    """This one-day game ran to its end while a report had a weather belief at every call."""
    with serving_saved("finished.tgz", ["ann"]) as (base,):
        path = path_of(base, "Spring")
        believed = [
            [it["believed"] for player in at["players"] for it in player["beliefs"] if "weather" in it["about"]]
            for at in call(base, "GET", f"{path}/report")["calls"]
        ]
        assert believed == [["snow", "snow"], []], believed
        assert call(base, "GET", f"{path}/report")["hazards"] == []
        assert b"no forecast" not in fetch(base, "GET", f"{path}/report.txt")


def check_twin_teams():
    """This was saved at its first call, while names could differ by invisible characters alone. Its
    teams are "Red", then "Red" and U+200B, and then U+200B by itself."""
    with serving_saved("twin_teams.tgz", ["ann", "bob", "cat", "dan"]) as (base, *leaders):
        path = path_of(base, "Spring")
        for to, goal, expected in [
            ("Red\u200b", "camp_2", [None, "camp_2", None]),
            ("red", "camp_1", ["camp_1", "camp_2", None]),
            ("\u200b", "camp_3", ["camp_1", "camp_2", "camp_3"]),
            (" RED\u200b", "summit", ["camp_1", "summit", "camp_3"]),
        ]:
            call(base, "POST", f"{path}/orders", order(to, goal, EVENING))
            teams = [call(leader, "GET", f"{path}/situation")["teams"][n] for n, leader in enumerate(leaders)]
            assert [team.get("order", {}).get("goal") for team in teams] == expected, to


def check_postponing():
    """Here a postponement is the change that upgrades the expedition. Then one tells twins apart."""
    later = {"day": 2, "hour": 1}
    with serving_saved("at_turn_around.tgz", ["ann", "bob"]) as (base, red):
        path = path_of(base, "In camp")
        assert call(base, "POST", f"{path}/postpone", {"hours": 7})["teams"][0]["order"]["turn_around"] == later
        for player in [base, red]:
            call(player, "POST", f"{path}/ready", EVENING)
        assert turn_arounds(red, path) == [EVENING, later]  # The older version had written the first.

    with serving_saved("twin_teams.tgz", ["ann"]) as (base,):
        path = path_of(base, "Spring")
        for to in ["Red", "Red\u200b"]:
            call(base, "POST", f"{path}/orders", order(to, "camp_1", EVENING))
        teams = call(base, "POST", f"{path}/postpone", {"hours": 7, "to": "Red\u200b"})["teams"]
        assert [team.get("order", {}).get("turn_around") for team in teams] == [EVENING, later, None]


def logbook_at_next_call(players, path):
    """Ends the evening call, and returns base camp's lines."""
    for player in players:
        call(player, "POST", f"{path}/ready", EVENING)
    return call(players[0], "GET", f"{path}/logbook")["lines"]


def check_waiting_postponement():
    """This was saved while a postponement was a message with no text. It's the evening call, which
    Red has missed. Its time is day 2, 20:00, and a postponement of 7 hours is waiting for it."""
    with serving_saved("postponement_waiting.tgz", ["ann", "bob", "cat"]) as players:
        message = {"from": "Base camp", "to": "Red", "sent_at": EVENING, "text": "", "postpone_hours": 7}
        assert logbook_at_next_call(players, path_of(players[0], "Spring"))[-2:] == [
            {"at": EVENING, "text": "Wrote to Red: turn around 7 h later", "message": message},
            {"at": {"day": 2, "hour": 6}, "text": "Postponed Red's turn-around to day 3, 03:00."},
        ]


def check_every_kind_of_message():
    """In the same data's other expedition, an empty message, a new order and a message from Red are
    waiting ahead of the postponement."""
    with serving_saved("postponement_waiting.tgz", ["ann", "bob", "cat"]) as players:
        assert [line["text"] for line in logbook_at_next_call(players, path_of(players[0], "Every kind"))] == [
            "Wrote to Red: camp 1 until day 2, 20:00, then base camp",
            "Heard nothing from Red.",
            'Wrote to Red: ""',
            'Wrote to Red: camp 2 until day 3, 06:00, then base camp. "Go on up."',
            "Wrote to Red: turn around 7 h later",
            'Heard from Red, 12 h late: "All well."',
            "Postponed Red's turn-around to day 3, 13:00.",
        ]


check_turn_arounds()
check_finished_game()
check_twin_teams()
check_postponing()
check_waiting_postponement()
check_every_kind_of_message()
