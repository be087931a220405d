#!/usr/bin/env python3
"""Checks that a delegation can dial in as usual, however many connections all the others hold."""
import resource

from support.relay import Relay, token_of

NAMES = [f"state-{number}" for number in range(64)]

# The relay inherits this limit, which is a common default, and works out its slots from it.
resource.setrlimit(resource.RLIMIT_NOFILE, (1024, 1024))


def hoard_connections(relay, name):
    """Signs in again and again, until the relay turns the delegation away."""
    held = []
    while True:
        try:
            delegation = relay.dial()
        except OSError:  # A full relay doesn't start TLS.
            return held
        if not delegation.ask(f"hello {token_of(name)}").startswith("ok "):
            return held
        held.append(delegation)


with Relay(NAMES, "--quorum", "2") as relay:
    hoards = [hoard_connections(relay, name) for name in NAMES]
    counts = [len(held) for held in hoards]
    assert min(counts) == max(counts) > 1, f"they got {min(counts)} to {max(counts)} connections"
