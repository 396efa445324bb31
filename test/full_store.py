#!/usr/bin/env python3
"""Seven players fill a small server's memory, and then remove their accounts. That has to give the
room back to everyone else."""
import time

from harness import MAX_TEAMS, SMALL_MEMORY, Full, call, serving, set_out, sign_up

LONGEST_TEXT = "x" * 500


def write_to_base(path, leaders, count):
    for leader in leaders * count:
        call(leader, "POST", f"{path}/messages", {"to": "Base camp", "text": LONGEST_TEXT})


def leave_messages_waiting(players):
    path = set_out(*players)
    call(players[0], "PUT", f"{path}/radio", {"listen_at": []})
    for player in players:
        call(player, "POST", f"{path}/ready", {"day": 1, "hour": 6})
    write_to_base(path, players[1:], 50)


def has_room_for_full_logbooks(players):
    try:
        write_to_base(set_out(*players), players[1:], 1000)
    except Full:
        return False
    return True


def main():
    with serving(STET_MEMORY=SMALL_MEMORY):
        leavers, others = sign_up("leaver", MAX_TEAMS + 1), sign_up("other", 3)
        for _ in range(10):
            leave_messages_waiting(leavers)
        assert not all(has_room_for_full_logbooks(leavers) for _ in range(10)), "memory never filled"

        for player in leavers:
            call(player, "DELETE", "/me")

        give_up = time.monotonic() + 20
        while not all(has_room_for_full_logbooks(others) for _ in range(3)):
            assert time.monotonic() < give_up, "the server is still full"
            time.sleep(1)


main()
