#!/usr/bin/env python3
"""Takes the built relay through a short negotiation, on real sockets."""
from support.relay import Relay

with Relay(["faroes", "iceland"], "--quorum", "2") as relay:
    iceland = relay.sign_in("iceland")
    assert iceland.ask("submit catch 900-1200 season 60-90 share 500") == "ok revisions 5"
    assert iceland.ask("status") == "ok packages 1 revisions 5"
