#!/usr/bin/env python3
"""Takes the built relay through its largest conference: 64 delegations, with the longest names and
four packages each. Every package overlaps every other, but with ends of its own, and only half of
the shares fit in the catch, so that the search is at its slowest and opens the most rooms."""
from support.conference import CATCH, NAMES
from support.relay import Relay, Stopwatch

stopwatch = Stopwatch()


def submission(number, share, package_count):
    return "submit " + "; ".join(
        f"catch {end}-{CATCH - end} season {end}-366 share {share + number}"
        for end in range(4 * number, 4 * number + package_count)
    )


def number_of_full_room(delegation):
    return delegation.skip_to_news(lambda line: line.count("=") == len(NAMES)).split()[3]


with Relay(NAMES, "--quorum", "2", "--margin", "1") as relay:
    # These connections never read their news, which mustn't hold up the others.
    inattentive = [relay.sign_in(name) for name in NAMES]
    for number, delegation in enumerate(inattentive):
        stopwatch.ask_ok(delegation, submission(number, CATCH // 33, package_count=4))

    # The first is in nearly every room, and leaves them all in one change.
    stopwatch.ask_ok(relay.sign_in(NAMES[0]), "withdraw")

    # With smaller shares, everyone fits in one room.
    for number, name in reversed(list(enumerate(NAMES))):
        stopwatch.ask_ok(relay.sign_in(name), submission(number, CATCH // 65, package_count=1))
    delegations = [relay.sign_in(name) for name in NAMES]
    rooms = [number_of_full_room(delegation) for delegation in delegations]

    # The largest room to the side, and the most names.
    for left_out in (NAMES[-1:], NAMES[2:]):
        stopwatch.ask_ok(delegations[0], f"aside {rooms[0]} without {' '.join(left_out)}")

    total = 64 * (CATCH // 65 + 64)
    shares = " ".join(f"{name}={total // 64}" for name in NAMES)
    text = f"catch {total} season 366 shares {shares}"
    stopwatch.ask_ok(delegations[0], f"amend {rooms[0]} draft 1 {text}")
    for delegation, room in zip(delegations, rooms):
        stopwatch.ask_ok(delegation, f"say {room} {'x' * 1000}")
    for delegation, room in zip(delegations, rooms):
        stopwatch.ask_ok(delegation, f"accept {room} draft 2")
    for delegation in delegations:
        agreement = delegation.skip_to_news(lambda line: " agreed " in line)
        assert agreement.endswith(f"agreed draft 2 {text}")

stopwatch.report()
