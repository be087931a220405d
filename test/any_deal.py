#!/usr/bin/env python3
"""Checks that a delegation that would take any deal can't read the others' minimum shares off its
invitations. The relay starts afresh each time, with its default settings."""
import statistics

from support.relay import Relay

MINIMUMS = {f"d{number}": 50_000 + 1_500 * number for number in range(20)}


def lowest_shares_seen(data):
    with Relay(["x", *MINIMUMS], "--quorum", "10", "--data", data) as relay:
        x = relay.sign_in("x")
        assert x.ask("submit catch 0-1000000000000 season 0-366 share 0") == "ok revisions 5"
        for name, share in MINIMUMS.items():
            reply = relay.sign_in(name).ask(f"submit catch 700000-1000000 season 30-80 share {share}")
            assert reply == "ok revisions 5", reply

        news = relay.sign_in("x").news_so_far()

    shares = [word.split("=") for line in news for word in line.split() if "=" in word]
    return {
        name: min(int(tonnes) for holder, tonnes in shares if holder == name) for name in MINIMUMS
    }


excesses = [
    tonnes / MINIMUMS[name] - 1
    for start in range(20)
    for name, tonnes in lowest_shares_seen(f"data-{start}").items()
]
median = statistics.median(excesses)
assert median > 0.015, f"x typically read a minimum share to within {median:.3%}"
assert min(excesses) > 0, "x was shown a minimum share"
