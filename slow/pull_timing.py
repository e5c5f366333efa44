#!/usr/bin/env python3
"""Tries to tell from the time of a colleague's pulls which private words are still being typed.

It takes a few minutes, and needs an idle machine. Run it in an empty folder, with PROGRAM set to
the built program and PORT to a free port.
"""
import os
import random
import statistics
import sys

sys.path.insert(0, os.path.join(os.path.dirname(__file__), "..", "test", "support"))
from peer import Device, Peer, private, use

READING, SPELLINGS, TRIES = "やまい", [f"病{n}" for n in range(20)], 10


def guess_words_used_again(number):
    """Returns how many of Bob's 10 guesses are right."""
    with Peer(["ann/pc", "bob/pc"], DATA=f"try-{number}"):
        ann, bob = Device("ann/pc"), Device("bob/pc")
        assert ann.push([use(READING, it, 1) for it in SPELLINGS]) == "saved"
        cursors = [bob.pull_all().cursor]
        for it in SPELLINGS:
            assert ann.push([private(READING, it)]) == "saved"
            pulled = bob.pull_all(cursors[-1])
            assert len(pulled.withdrawn) == 1
            cursors.append(pulled.cursor)

        used = random.sample(range(20), 10)
        for n in used:
            again = [use(READING, SPELLINGS[n], 2), private(READING, SPELLINGS[n])]
            assert ann.push(again) == "saved"

        def micros(cursor):
            return bob.time(400, type="pull", after=cursor)[0] / 400 * 1e6

        rounds = [[micros(cursors[n]) - micros(cursors[n + 1]) for n in range(20)] for _ in range(100)]
        medians = [statistics.median(each) for each in zip(*rounds)]
        right = len(set(sorted(range(20), key=lambda n: medians[n])[:10]) & set(used))
        hers = statistics.mean(medians[n] for n in used)
        others = statistics.mean(medians[n] for n in range(20) if n not in used)
        print(f"{right} of 10: {hers:.3f} µs for hers, and {others:.3f} µs for the rest", flush=True)
        return right


# By chance, the total is 50, give or take 4.
assert 35 <= sum(guess_words_used_again(number) for number in range(TRIES)) <= 65
