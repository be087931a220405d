#!/usr/bin/env python3
"""Starts the built relay on data from before an agreement closed any rooms.

In it, a, b and c have asked for 30, 30 and 40 of 100, and have agreed. The room that a and b had
before is still open."""
import pathlib
import shutil

from support.relay import Relay

shutil.unpack_archive(pathlib.Path(__file__).parent / "support" / "before_closings.tar.gz")

with Relay(["a", "b", "c", "d"], "--quorum", "2", "--margin", "0") as relay:
    a, b, c, d = [relay.sign_in(name) for name in "abcd"]

    # Neither the start nor another acceptance closes it.
    assert a.ask("accept 2 draft 1") == "ok"
    agreed = "news 6 room 2 agreed draft 1 catch 100 season 1 shares a=30 b=30 c=40"
    assert a.news_so_far()[-1] == agreed
    assert b.ask("say 1 hello") == "ok"

    # A new agreement does.
    assert d.ask("submit catch 100 season 1 share 0") == "ok revisions 5"
    for delegation, room in [(a, 3), (b, 3), (c, 2), (d, 1)]:
        assert delegation.ask(f"accept {room} draft 1") == "ok"
    assert relay.sign_in("a").news_so_far()[-1] == "news 14 room 1 closed"
