#!/usr/bin/env python3
"""Starts the built relay on data from before there were margins or rounds.

It was saved with --quorum 2. In it, a and b have each sent `submit catch 1000 season 30 share 500`,
and a has accepted their room's text."""
import pathlib
import shutil

from support.relay import Relay

shutil.unpack_archive(pathlib.Path(__file__).parent / "support" / "before_margins.tar.gz")


def start_relay(*flags):
    return Relay(["a", "b", "c"], "--quorum", "2", "--margin", "20", *flags)


refused = start_relay("--rounds").process
try:
    assert refused.wait(timeout=60) == 2, "older talks can't take up rounds"
finally:
    refused.kill()

with start_relay() as relay:
    b, c = relay.sign_in("b"), relay.sign_in("c")
    assert b.ask("status") == "ok packages 1 revisions 5 messages 2000"

    # Without margins, all three would fit in one room. Now c gets a room with each.
    assert c.ask("submit catch 1000 season 30 share 0") == "ok revisions 5"
    assert c.ask("status").startswith("ok")
    assert len(c.unread_news) == 2, c.unread_news
    for line in c.unread_news:
        assert line.count("=") == 2 and int(line.split()[-2][2:]) > 500, line

# Their old room has nothing to spare, and can still agree.
with start_relay() as relay:
    b = relay.sign_in("b")
    assert b.ask("accept 1 draft 1") == "ok"
    assert b.ask("status").startswith("ok")
    assert b.unread_news[-1].endswith("agreed draft 1 catch 1000 season 30 shares a=500 b=500")
