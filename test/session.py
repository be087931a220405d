#!/usr/bin/env python3
"""Takes the built relay through a short negotiation, over TLS."""
from support.relay import Relay, token_of

with Relay(["faroes", "iceland"], "--quorum", "2", "--margin", "0") as relay:
    with relay.connect() as plain:
        plain.sendall(f"hello {token_of('faroes')}\n".encode())
        assert not plain.recv(100).startswith(b"ok"), "the relay spoke without TLS"

    faroes, iceland = relay.sign_in("faroes"), relay.sign_in("iceland")
    assert iceland.ask("submit catch 900-1200 season 60-90 share 500") == "ok revisions 5"
    assert faroes.ask("submit catch 600-900 season 30-60 share 400") == "ok revisions 5"
    text = "draft 1 catch 900 season 60 shares faroes=400 iceland=500"
    for delegation in (faroes, iceland):
        assert delegation.next_news() == f"news 1 room 1 invited {text}"

    for delegation in (faroes, iceland):
        assert delegation.ask("accept 1 draft 1") == "ok"
    assert [faroes.next_news() for _ in range(3)] == [
        "news 2 room 1 accepted faroes draft 1",
        "news 3 room 1 accepted iceland draft 1",
        f"news 4 room 1 agreed {text}",
    ]
