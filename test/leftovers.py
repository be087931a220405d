#!/usr/bin/env python3
"""Has 64 delegations agree in the last of 63 rooms, each of which has one more member."""
import time

from support.conference import NAMES
from support.relay import Relay

with Relay(NAMES, "--quorum", "2", "--margin", "0") as relay:
    delegations = [relay.sign_in(name) for name in NAMES]
    for delegation in delegations:
        assert delegation.ask("submit catch 100 season 1 share 1") == "ok revisions 5"

    last_rooms = [63, *range(63, 0, -1)]
    for delegation, room in zip(delegations, last_rooms):
        started = time.monotonic()
        assert delegation.ask(f"accept {room} draft 1") == "ok"
    seconds = time.monotonic() - started
    print(f"the last acceptance took {seconds:.3f} s")
    assert seconds < 10

    for delegation, last_room in zip(delegations, last_rooms):
        delegation.skip_to_news(lambda line: f" room {last_room} agreed " in line)
        for room in range(1, last_room):
            assert delegation.next_news().endswith(f" room {room} closed")
        assert delegation.ask("status") == "ok packages 1 revisions 5 messages 2000"
        assert not delegation.unread_news
