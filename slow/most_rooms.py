#!/usr/bin/env python3
"""Checks that a delegation can withdraw from some 14,000 rooms at once. It takes about five minutes.

After `stet build`, run it in an empty folder, with PROGRAM set to tmp/main's path and PORT to a free
port."""
import pathlib
import sys
import time

sys.path.insert(0, str(pathlib.Path(__file__).resolve().parents[1] / "test"))
from support.conference import MODEST, NAMES, asking_for, underbids
from support.relay import Relay

REVISIONS = 8


def start_relay():
    return Relay(NAMES, "--quorum", "2", "--margin", "0", "--revisions", str(REVISIONS))


with start_relay() as relay:
    relay.sign_in(MODEST).ask_ok(asking_for(0))
    for name, submission in underbids(REVISIONS):
        relay.sign_in(name).ask_ok(submission)

    delegation = relay.sign_in(MODEST)
    assert delegation.ask("status").startswith("ok packages 1")
    room_count = len(delegation.unread_news)
    assert room_count > 13_000, room_count

    # Stepping aside looks through all of its sender's rooms.
    newest = delegation.unread_news[-1].split()
    started = time.monotonic()
    reply = delegation.ask(f"aside {newest[3]} without {newest[-1].split('=')[0]}")
    print(f"stepping aside from one of {room_count} rooms took {time.monotonic() - started:.2f} s")
    assert reply == f"ok revisions {REVISIONS - 2}", reply
    room_count += 1

    started = time.monotonic()
    reply = delegation.ask("withdraw")
    print(f"withdrawing from {room_count} rooms took {time.monotonic() - started:.1f} s")
    assert reply == "ok", reply
    assert delegation.ask("status").startswith("ok packages 0")
    assert sum(" left " in line for line in delegation.unread_news) == room_count

# A change of that size can be read back, too.
with start_relay() as relay:
    assert relay.sign_in(MODEST).ask("status").startswith("ok packages 0")
