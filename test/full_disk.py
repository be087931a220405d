#!/usr/bin/env python3
"""Times submissions that can't be saved. One that suits b takes no longer than one that doesn't."""
import random
import time

from support.relay import Relay

OTHERS = [f"other-{number}" for number in range(48)]
PAIRS = 120


def time_submission(relay, season):
    a = relay.sign_in("a")
    started = time.perf_counter()
    reply = a.ask(f"submit catch 1000 season 1 share 0; catch 1000 season {season} share 0")
    elapsed = time.perf_counter() - started
    assert reply.startswith("error down:"), reply
    assert a.lines.readline() == ""
    return elapsed


def news_counts(relay):
    counts = {}
    for name in ["a", "b", *OTHERS]:
        delegation = relay.sign_in(name)
        assert delegation.ask("status") == "ok packages 1 revisions 5 messages 2000"
        counts[name] = len(delegation.unread_news)
    return counts


with Relay(["a", "b", *OTHERS], "--quorum", "2", "--margin", "0") as relay:
    seasons = [(name, "1-366", 10) for name in OTHERS] + [("b", "60-117", 10), ("a", "1", 0)]
    for name, season, share in seasons:
        reply = relay.sign_in(name).ask(f"submit catch 1000 season {season} share {share}")
        assert reply == "ok revisions 5", reply

    heard = news_counts(relay)
    relay.limit_files(0)

    # Each pair goes in a random order. So if both do the same work, which is slower is a toss of a
    # coin however busy the machine is, and this fails in fewer than one run in a million.
    slower = 0
    for _ in range(PAIRS):
        times = {season: time_submission(relay, season) for season in random.sample([117, 118], 2)}
        slower += times[117] > times[118]
    print(f"the submission that suited b was slower in {slower} of {PAIRS} pairs")
    assert 0.25 < slower / PAIRS < 0.75, slower
    assert news_counts(relay) == heard
