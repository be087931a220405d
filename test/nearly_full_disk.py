#!/usr/bin/env python3
"""Sends a request that suits b, and one that doesn't, to two copies of the same data with the same
room left to save. Either both cost a revision, or neither shows anything."""
import itertools
import pathlib
import shutil

from support.relay import Relay

DOWN = "error down: that may or may not have been saved"


def start_relay(margin, data):
    return Relay(["a", "b", "c"], "--quorum", "2", "--margin", margin, "--data", data)


def ask_for(delegation, share):
    return delegation.ask(f"submit catch 100 season 1 share {share}")


def prepare(margin, shares):
    shutil.rmtree("before", ignore_errors=True)
    with start_relay(margin, "before") as relay:
        for name, share in shares:
            assert ask_for(relay.sign_in(name), share) == "ok revisions 5"


def log_size(data):
    """The store's log is in one of two files, and is padded with zeros."""
    logs = pathlib.Path(data).glob("state.[01]")
    return max(len(log.read_bytes().rstrip(b"\0")) for log in logs)


def send_to_copy(margin, room, request):
    """Returns a's reply, and leaves the data in the folder "copy"."""
    shutil.rmtree("copy", ignore_errors=True)
    shutil.copytree("before", "copy")
    with start_relay(margin, "copy") as relay:
        a = relay.sign_in("a")
        relay.limit_files(log_size("copy") + room)
        return a.ask(request)


def amend(room, share):
    """Returns a's reply, and how many revisions it has after a restart."""
    text = f"catch 100 season 1 shares a={share} b={100 - share}"
    reply = send_to_copy("5", room, f"amend 1 draft 1 {text}")
    with start_relay("5", "copy") as relay:
        heard = relay.sign_in("b").news_so_far()[1:]
        assert heard == ([f"news 2 room 1 amended a draft 2 {text}"] if reply[:2] == "ok" else [])
        return reply, int(relay.sign_in("a").ask("status").split()[4])


def submit(room, share):
    """Returns a's reply, and how many revisions it has after a restart."""
    reply = send_to_copy("0", room, f"submit catch 100 season 1 share {share}")
    with start_relay("0", "copy") as relay:
        a, b = relay.sign_in("a"), relay.sign_in("b")
        _, _, packages, _, revisions, *_ = a.ask("status").split()
        assert packages == ("0" if reply == DOWN else "1"), (room, reply)
        if packages == "0":
            assert a.news_so_far() == b.news_so_far() == []
            assert ask_for(a, share) == f"ok revisions {int(revisions) - 1}"

        invitation = "news 1 room 1 invited draft 1 catch 100 season 1 shares a=70 b=30"
        assert a.news_so_far() == b.news_so_far() == ([invitation] if share == 70 else [])
        return reply, int(revisions)


def check_every_room(send, revisions, replies):
    """Tries from no room to plenty, in steps that are smaller than any change."""
    for room in itertools.count(0, 24):
        outcomes = [send(room, 70), send(room, 71)]
        if outcomes == [(reply, revisions - 1) for reply in replies]:
            return

        is_free = outcomes == [(DOWN, revisions)] * 2
        is_paid = all(
            outcome in [(DOWN, revisions - 1), (reply, revisions - 1)]
            for outcome, reply in zip(outcomes, replies)
        )
        assert (is_free or is_paid) and room < 1000, (room, outcomes)


prepare("5", [("b", 30), ("a", 0)])
check_every_room(amend, 5, ["ok revisions 4", "declined revisions 4"])

prepare("0", [("b", 30)])
check_every_room(submit, 6, ["ok revisions 5", "ok revisions 5"])
