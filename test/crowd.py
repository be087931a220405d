#!/usr/bin/env python3
"""Checks that no delegation can keep another out by holding connections open."""
import resource

from support.relay import Relay, token_of

NAMES = ["faroes", "iceland"]

# The relay inherits this limit, which is a common default, and works out its slots from it.
resource.setrlimit(resource.RLIMIT_NOFILE, (1024, 1024))


def hoard_connections(relay, name):
    """Signs in again and again, until the relay turns the delegation away."""
    held = []
    while True:
        try:
            delegation = relay.dial()
        except OSError:  # A full relay doesn't start TLS.
            return held
        if not delegation.ask(f"hello {token_of(name)}").startswith("ok "):
            return held
        held.append(delegation)


with Relay(NAMES, "--quorum", "2") as relay:
    held = hoard_connections(relay, "faroes")
    assert hoard_connections(relay, "iceland"), f"{len(held)} connections shut iceland out"
