#!/usr/bin/env python3
"""Takes the built relay through its largest conference: 64 delegations, with the longest names and
four packages each. Every package overlaps every other, but with ends of its own, and only half of
the shares fit in the catch, so that the search is at its slowest and opens the most rooms."""
import time

from support.relay import Relay

NAMES = [f"delegation-{number:021}" for number in range(64)]
CATCH = 10**12
slowest = {}


def ask(delegation, request):
    started = time.monotonic()
    reply = delegation.ask(request)
    verb = request.split()[0]
    slowest[verb] = max(slowest.get(verb, 0), time.monotonic() - started)
    assert reply.startswith("ok"), (request, reply)


def submission(number, share, package_count):
    return "submit " + "; ".join(
        f"catch {end}-{CATCH - end} season {end}-366 share {share + number}"
        for end in range(4 * number, 4 * number + package_count)
    )


def read_until(delegation, is_wanted):
    while not is_wanted(line := delegation.next_news()):
        pass
    return line


def number_of_full_room(delegation):
    return read_until(delegation, lambda line: line.count("=") == len(NAMES)).split()[3]


with Relay(NAMES, "--quorum", "2", "--margin", "1") as relay:
    # These connections never read their news, which mustn't hold up the others.
    inattentive = [relay.sign_in(name) for name in NAMES]
    for number, delegation in enumerate(inattentive):
        ask(delegation, submission(number, CATCH // 33, package_count=4))

    # The first is in nearly every room, and leaves them all in one change.
    ask(relay.sign_in(NAMES[0]), "withdraw")

    # With smaller shares, everyone fits in one room.
    for number, name in reversed(list(enumerate(NAMES))):
        ask(relay.sign_in(name), submission(number, CATCH // 65, package_count=1))
    delegations = [relay.sign_in(name) for name in NAMES]
    rooms = [number_of_full_room(delegation) for delegation in delegations]

    # The largest room to the side, and the most names.
    for left_out in (NAMES[-1:], NAMES[2:]):
        ask(delegations[0], f"aside {rooms[0]} without {' '.join(left_out)}")

    total = 64 * (CATCH // 65 + 64)
    shares = " ".join(f"{name}={total // 64}" for name in NAMES)
    ask(delegations[0], f"amend {rooms[0]} draft 1 catch {total} season 366 shares {shares}")
    for delegation, room in zip(delegations, rooms):
        ask(delegation, f"say {room} {'x' * 1000}")
    for delegation, room in zip(delegations, rooms):
        ask(delegation, f"accept {room} draft 2")
    for delegation in delegations:
        agreement = read_until(delegation, lambda line: " agreed " in line)
        assert agreement.endswith(f"agreed draft 2 catch {total} season 366 shares {shares}")

for verb, seconds in slowest.items():
    print(f"the slowest {verb} took {seconds:.3f} s")
