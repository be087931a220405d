#!/usr/bin/env python3
"""Checks that the mediator can adjourn some 14,000 rooms at once. Run it like most_rooms.py."""
import pathlib
import random
import sys

sys.path.insert(0, str(pathlib.Path(__file__).resolve().parents[1] / "test"))
from support.relay import Relay, Stopwatch

MODEST, *OTHERS = [f"delegation-{number:021}" for number in range(64)]
CATCH = 10**12
REVISIONS = 8
stopwatch = Stopwatch()


def start_relay():
    flags = f"--rounds --quorum 2 --margin 0 --revisions {REVISIONS}"
    return Relay([MODEST, *OTHERS], *flags.split())


random.seed(1)
with start_relay() as relay:
    mediator = relay.sign_in("mediator")
    stopwatch.ask_ok(relay.sign_in(MODEST), f"submit catch {CATCH} season 1 share 0")

    # These are the submissions of most_rooms.py, with a round after each.
    share, rounds, room_count = CATCH // 32, 0, 0
    for _ in range(REVISIONS):
        for first in range(0, len(OTHERS), 9):
            for name in random.sample(OTHERS[first : first + 9], 9):
                share, rounds = share - 1, rounds + 1
                stopwatch.ask_ok(relay.sign_in(name), f"submit catch {CATCH} season 1 share {share}")
                room_count += int(stopwatch.ask_ok(mediator, f"call {rounds}").split()[-1])

    assert room_count > 13_000, room_count
    stopwatch.ask_ok(mediator, "adjourn")
    stopwatch.ask_ok(mediator, "treaties")

# A change of that size can be read back, too.
with start_relay() as relay:
    news = relay.sign_in(MODEST).news_so_far()
    assert sum(line.endswith(" closed") for line in news) == room_count

print(f"with up to {room_count} rooms:")
stopwatch.report()
