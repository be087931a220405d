"""The largest conference, and the submissions that open the most rooms in it."""
import random

NAMES = [f"delegation-{number:021}" for number in range(64)]  # The most, and the longest.
CATCH = 10**12

# In `underbids`, this one has asked for nothing, so it's in every room.
MODEST, *OTHERS = NAMES


def asking_for(share):
    return f"submit catch {CATCH} season 1 share {share}"


def underbids(revisions):
    """Yields a sender and its submission, until each of the OTHERS has used this many revisions.

    Half of them fit in the catch, and each sender underbids them all, so each of those that don't
    fit gets a room of its own with the lowest. Shuffling the senders a little on each pass makes
    every group a new one. Start the relay with --margin 0, since margins would outweigh the steps
    by which they underbid each other."""
    shuffler = random.Random(1)
    share = CATCH // 32
    for _ in range(revisions):
        for first in range(0, len(OTHERS), 9):
            for name in shuffler.sample(OTHERS[first : first + 9], 9):
                share -= 1
                yield name, asking_for(share)
