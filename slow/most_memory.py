#!/usr/bin/env python3
"""Checks that the memory limit in README.md is enough for the largest conference to end in each way.
Run it like most_rooms.py. It takes about half an hour."""
import os
import pathlib
import shutil
import sys
import time

sys.path.insert(0, str(pathlib.Path(__file__).resolve().parents[1] / "test"))
from support.conference import MODEST, NAMES, OTHERS, asking_for, underbids
from support.relay import Relay, token_of

os.environ.setdefault("STET_MEMORY", "2G")

REVISIONS, MESSAGES = 6, 2000


def start_relay(data, names=NAMES, *more_flags):
    # The default allowance all goes on rooms, so it takes one more revision to get a room for all.
    flags = f"--rounds --quorum 2 --margin 0 --revisions {REVISIONS + 1} --data {data}"
    return Relay(names, *flags.split(), *more_flags)


def catch_up(relay, name):
    """Signs in without having the old news sent."""
    probe = relay.dial()
    count = probe.ask(f"hello {token_of(name)}").split()[-1]
    probe.close()
    delegation = relay.dial()
    delegation.ask_ok(f"hello {token_of(name)} {count}")
    return delegation


def ask_all(delegation, requests):
    """Sends them in batches, without waiting for each reply."""
    for first in range(0, len(requests), 50):
        batch = requests[first : first + 50]
        delegation.ask_ok("\n".join(batch))
        while batch[1:]:
            if not (line := delegation.read_line()).startswith("news "):
                assert line == "ok", line
                batch.pop()


def report(relay, what, started):
    peak = relay.peak_megabytes()
    print(f"{what} took {time.monotonic() - started:.1f} s, with a peak of {peak} MB", flush=True)


def time_request(relay, name, request):
    connection = catch_up(relay, name)
    connection.connection.settimeout(600)
    started = time.monotonic()
    connection.ask_ok(request)
    report(relay, f"{request} by {name}", started)
    connection.close()


def start_on_copy():
    shutil.rmtree("copy", ignore_errors=True)
    shutil.copytree("data", "copy")
    return start_relay("copy")


started = time.monotonic()
with start_relay("data") as relay:
    # It takes rounds to have a mediator that can adjourn. One follows every submission.
    mediator = relay.sign_in("mediator")
    catch_up(relay, MODEST).ask_ok(asking_for(0))
    for number, (name, submission) in enumerate(underbids(REVISIONS), start=1):
        catch_up(relay, name).ask_ok(submission)
        mediator.ask_ok(f"call {number}")

    for name in OTHERS:
        catch_up(relay, name).ask_ok(asking_for(0))
    mediator.ask_ok(f"call {number + 1}")

    room_counts = {}
    for name in NAMES:
        delegation = relay.sign_in(name)
        room_counts[name] = sum(" invited " in line for line in delegation.news_so_far())
        delegation.close()
    assert room_counts[MODEST] > 10_000, room_counts
    report(relay, f"opening {room_counts[MODEST]} rooms", started)

    # Everyone says all that it may in the room of 64, and all but one accept in every room.
    for name in NAMES:
        ask_all(catch_up(relay, name), [f"say {room_counts[name]} {'x' * 1000}"] * MESSAGES)
    report(relay, "that and the messages", started)
    for name in OTHERS:
        rooms = range(1, room_counts[name] + 1)
        ask_all(catch_up(relay, name), [f"accept {room} draft 1" for room in rooms])
    report(relay, "that and the acceptances", started)

with start_on_copy() as relay:
    time_request(relay, MODEST, f"accept {room_counts[MODEST]} draft 1")

with start_on_copy() as relay:
    time_request(relay, "mediator", "adjourn")

with start_on_copy() as relay:
    for name in NAMES:
        time_request(relay, name, "withdraw")

started = time.monotonic()
with start_relay("data", OTHERS, "--remove", MODEST) as relay:
    report(relay, "a start with --remove", started)
