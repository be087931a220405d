#!/usr/bin/env python3
"""Takes the built relay through its largest rounds: 64 delegations, with the longest names, the
default margin and four packages each. Every package overlaps every other, but with ends of its own.
From one round to the next, more of the shares fit in the catch."""
import time

from support.conference import CATCH, NAMES
from support.relay import Relay


def submission(number, share):
    return "submit " + "; ".join(
        f"catch {end}-{CATCH - end} season {end}-366 share {share + end}"
        for end in range(number, 256, 64)
    )


with Relay(NAMES, "--quorum", "2", "--rounds") as relay:
    mediator = relay.sign_in("mediator")
    delegations = [relay.sign_in(name) for name in NAMES]
    for number, fitting in enumerate([3, 16, 33, 50, 62, 70], start=1):
        for at, delegation in enumerate(delegations):
            assert delegation.ask(submission(at, CATCH // fitting)) == f"ok revisions {6 - number}"
        assert mediator.ask("roll").split()[3:] == [f"{name}=new" for name in NAMES]

        started = time.monotonic()
        reply, _, rooms = mediator.ask(f"call {number}").rpartition(" ")
        seconds = time.monotonic() - started
        print(f"round {number} opened {rooms} rooms in {seconds:.2f} s")
        assert reply == f"ok round {number} rooms" and 1 <= int(rooms) <= 64 and seconds < 10

    # The last round seated everyone in one room.
    for delegation in delegations:
        delegation.skip_to_news(lambda line: line.endswith(" round 6 called"))
    invitations = [delegation.next_news() for delegation in delegations]
    for delegation, invitation in zip(delegations, invitations):
        assert delegation.ask(f"accept {invitation.split()[3]} draft 1") == "ok"

    assert mediator.ask("adjourn") == "ok"
    assert mediator.ask("treaties") == "ok lines 1"
    treaty = mediator.read_line()
    assert treaty.count("=") == len(NAMES) and invitations[0].endswith(f"invited draft 1 {treaty}")
    assert not mediator.unread_news
    for delegation in delegations:
        delegation.skip_to_news(lambda line: line.endswith(" adjourned"))
