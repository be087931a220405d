#!/usr/bin/env python3
"""Checks that the mediator can adjourn some 14,000 rooms at once. Run it like most_rooms.py."""
import pathlib
import sys

sys.path.insert(0, str(pathlib.Path(__file__).resolve().parents[1] / "test"))
from support.conference import MODEST, NAMES, asking_for, underbids
from support.relay import Relay, Stopwatch

REVISIONS = 8
stopwatch = Stopwatch()


def start_relay():
    flags = f"--rounds --quorum 2 --margin 0 --revisions {REVISIONS}"
    return Relay(NAMES, *flags.split())


with start_relay() as relay:
    mediator = relay.sign_in("mediator")
    stopwatch.ask_ok(relay.sign_in(MODEST), asking_for(0))

    # A round opens at most 64 rooms, so one follows every submission.
    room_count = 0
    for number, (name, submission) in enumerate(underbids(REVISIONS), start=1):
        stopwatch.ask_ok(relay.sign_in(name), submission)
        room_count += int(stopwatch.ask_ok(mediator, f"call {number}").split()[-1])

    assert room_count > 13_000, room_count
    stopwatch.ask_ok(mediator, "adjourn")
    stopwatch.ask_ok(mediator, "treaties")

# A change of that size can be read back, too.
with start_relay() as relay:
    news = relay.sign_in(MODEST).news_so_far()
    assert sum(line.endswith(" closed") for line in news) == room_count

print(f"with up to {room_count} rooms:")
stopwatch.report()
