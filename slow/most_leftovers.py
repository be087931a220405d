#!/usr/bin/env python3
"""Checks that an agreement can close some 14,000 rooms at once. Run it like most_rooms.py."""
import pathlib
import sys
import time

sys.path.insert(0, str(pathlib.Path(__file__).resolve().parents[1] / "test"))
from support.conference import MODEST, NAMES, OTHERS, asking_for, underbids
from support.relay import Relay

REVISIONS = 9


def start_relay():
    return Relay(NAMES, "--quorum", "2", "--margin", "0", "--revisions", str(REVISIONS))


def newest_room(delegation):
    return sum(" invited " in line for line in delegation.news_so_far())


def agree_in_newest_room(relay, parties):
    for name in parties:
        delegation = relay.sign_in(name)
        room = newest_room(delegation)
        started = time.monotonic()
        assert delegation.ask(f"accept {room} draft 1") == "ok"
    print(f"the last of {len(parties)} acceptances took {time.monotonic() - started:.3f} s")


with start_relay() as relay:
    # The last revision is kept for a room with everyone in it.
    relay.sign_in(MODEST).ask_ok(asking_for(0))
    for name, submission in underbids(REVISIONS - 1):
        relay.sign_in(name).ask_ok(submission)

    # Two step aside and agree, which closes hardly anything.
    modest = relay.sign_in(MODEST)
    members = [word.split("=")[0] for word in modest.news_so_far()[-1].split() if "=" in word]
    left_out = " ".join(members[2:])
    modest.ask_ok(f"aside {newest_room(modest)} without {left_out}")
    agree_in_newest_room(relay, members[:2])

    # Asking for less rules out no text, and gets everyone into one room.
    for name in OTHERS:
        relay.sign_in(name).ask_ok(asking_for(0))
    agree_in_newest_room(relay, NAMES)

# A change of that size can be read back, too.
with start_relay() as relay:
    modest = relay.sign_in(MODEST)
    closed = sum(line.endswith(" closed") for line in modest.news_so_far())
    print(f"{closed} rooms closed")
    assert closed == newest_room(modest) - 2 > 13_000
