#!/usr/bin/env python3
"""Starts the built relay on data from before there were margins or rounds.

It was saved with --quorum 2. In it, a and b have each sent `submit catch 1000 season 30 share 500`,
and a has accepted their room's text."""
import pathlib
import shutil

from support.relay import Relay

shutil.unpack_archive(pathlib.Path(__file__).parent / "support" / "before_margins.tar.gz")


def start_relay(*flags):
    return Relay(["a", "b", "c"], "--quorum", "2", "--margin", "20", *flags)


# Older talks can't take up rounds.
start_relay("--rounds").expect_refusal(exit_code=2)

with start_relay() as relay:
    b, c = relay.sign_in("b"), relay.sign_in("c")
    assert b.ask("status") == "ok packages 1 revisions 5 messages 2000"

    # Without margins, all three would fit in one room. Now c gets a room with each.
    assert c.ask("submit catch 1000 season 30 share 0") == "ok revisions 5"
    news = c.news_so_far()
    assert len(news) == 2, news
    for line in news:
        assert line.count("=") == 2 and int(line.split()[-2][2:]) > 500, line

# Their old room has nothing to spare, and can still agree.
with start_relay() as relay:
    b = relay.sign_in("b")
    assert b.ask("accept 1 draft 1") == "ok"
    assert b.news_so_far()[-1].endswith("agreed draft 1 catch 1000 season 30 shares a=500 b=500")
