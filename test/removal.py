#!/usr/bin/env python3
"""Removes a delegation with the built relay, but only once the relay can have its address."""
import socket

from support.relay import PORT, Relay

FLAGS = ["--quorum", "2", "--margin", "0"]


def status_of_a():
    with Relay(["a", "b", "c"], *FLAGS) as relay:
        return relay.sign_in("a").ask("status")


with Relay(["a", "b", "c"], *FLAGS) as relay:
    assert relay.sign_in("a").ask("submit catch 100 season 1 share 30") == "ok revisions 5"

with socket.create_server(("127.0.0.1", PORT)):
    Relay(["b", "c"], *FLAGS, "--remove", "a").expect_refusal(exit_code=1)
assert status_of_a() == "ok packages 1 revisions 5 messages 2000"

with Relay(["b", "c"], *FLAGS, "--remove", "a") as relay:
    relay.sign_in("b")
assert status_of_a() == "ok packages 0 revisions 5 messages 2000"
