#!/usr/bin/env python3
"""Plays the example in README.md against the built relay, and requires just the lines shown."""
import pathlib
import re

from support.relay import Relay

README = (pathlib.Path(__file__).parents[1] / "README.md").read_text(encoding="utf-8")
NAMES = ["faroes", "iceland"]

flags = re.search(r"^    tmp/main --listen \S+ (.*) --data \S+$", README, re.MULTILINE)[1]
lines = re.findall(r"^    (\w+) +([<>]) (.*)$", README, re.MULTILINE)
assert " agreed " in lines[-1][2], "the example doesn't end in a treaty"

with Relay(NAMES, *flags.split()) as relay:
    terminals = {name: relay.dial() for name in NAMES}
    for name, direction, line in lines:
        if direction == ">":
            terminals[name].connection.sendall(f"{line}\n".encode())
        else:
            assert terminals[name].read_line() == line, (name, line)

    for terminal in terminals.values():
        assert terminal.news_so_far() == []
