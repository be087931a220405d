# Notes

## Open questions about the spec
- **How large is "large enough"?** The mediator says, with `--quorum`.
- **What is a revision?** Both a change to one's packages and a counter-proposal in a room, since
  either tells its sender something about the others' limits. They come out of one allowance, which
  never refills, because a refill would only make probing slow.
- **Does an agreement take its parties out of the other talks?** No. Outsiders would notice them
  vanish, and so learn of the room. A delegation can sit in several rooms, and agree in several.

## Rules that must always hold
1. I'm only invited to a room when a quorum of us could all accept the same deal.
2. Every text that's put to us lies within one package of each delegation that it names, and its
   shares add up exactly to the catch.
3. Nobody is shown the limits that I submitted.
4. I learn nothing about a room to which I'm not invited.
5. Nobody gets to test my limits more often than their allowance of revisions, however they
   reconnect and whenever the relay restarts.
6. A text is agreed only when all of us have accepted that very text, and then it never changes.
7. If a quorum of us could strike a deal, none of us is left without an invitation.
