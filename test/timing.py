#!/usr/bin/env python3
"""Times a colleague's rankings and pulls in the built program, to see if they give a secret away."""
import os
import sys

sys.path.insert(0, os.path.join(os.path.dirname(__file__), "support"))
from peer import Candidate, Device, Peer, forget, prefer, private, use

SECRET, OTHER = "ひみつ", "ひみち"
SPELLINGS = [f"秘{n}" for n in range(1000)]


def time_rankings(device, reading, candidates):
    """Returns the seconds that a batch of 500 rankings takes. Each has to have these candidates."""
    seconds, reply = device.time(500, type="rank", reading=reading)
    assert reply == {"type": "ranking", "candidates": [it._asdict() for it in candidates]}
    return seconds


def expect_secret_takes_no_longer(kind, candidates=()):
    """Compares the fastest batches, taken in turns, since other work only ever adds time."""
    bob = Device("bob/pc")
    rounds = [[time_rankings(bob, it, candidates) for it in [SECRET, OTHER]] for _ in range(100)]
    secret, other = map(min, zip(*rounds))
    print(f"{kind}: {secret * 1000:.2f} ms, against {other * 1000:.2f} ms", flush=True)
    assert secret < 1.5 * other


def private_words():
    with Peer(["ann/pc", "bob/pc"], DATA="private"):
        ann = Device("ann/pc")
        assert ann.push([private(SECRET, spelling) for spelling in SPELLINGS]) == "saved"
        assert ann.push([use(SECRET, spelling, 1) for spelling in SPELLINGS]) == "saved"
        assert ann.rank(SECRET) == [Candidate(it, 1000, 1, 0) for it in sorted(SPELLINGS)]
        expect_secret_takes_no_longer("private words")


def an_offices_private_words():
    names = [f"typist-{n}/pc" for n in range(50)]
    with Peer([*names, "bob/pc"], DATA="office"):
        for name in names:
            assert Device(name).push([private(SECRET, it) for it in SPELLINGS]) == "saved"
        expect_secret_takes_no_longer("an office's private words")


def private_words_beside_shared_ones():
    with Peer(["ann/pc", "bob/pc", "cho/pc"], DATA="mixed"):
        assert Device("ann/pc").push([private(SECRET, it) for it in SPELLINGS]) == "saved"
        for name in ["bob/pc", "cho/pc"]:
            assert Device(name).push([use(it, "語", 1) for it in [SECRET, OTHER]]) == "saved"
        shared = Candidate("語", 11000, 1, 1)
        expect_secret_takes_no_longer("private words beside shared ones", [shared])


def withdrawn_words():
    with Peer(["ann/pc", "bob/pc"], DATA="withdrawn"):
        ann = Device("ann/pc")
        assert ann.push([use(SECRET, spelling, 1) for spelling in SPELLINGS]) == "saved"
        assert ann.push([private(SECRET, spelling) for spelling in SPELLINGS]) == "saved"
        expect_secret_takes_no_longer("withdrawn words")

    with Peer(["bob/pc"], DATA="withdrawn"):
        expect_secret_takes_no_longer("withdrawn words, after a restart")


def words_known_only_from_forgets():
    with Peer(["ann/pc", "cho/pc"], DATA="lost"):
        assert Device("ann/pc").push([use(SECRET, it, 1) for it in SPELLINGS]) == "saved"
        habits = Device("cho/pc").pull_all().habits

    with Peer(["bob/pc", "cho/pc"], DATA="forgets"):
        assert Device("cho/pc").push([forget(habit) for habit in habits]) == "saved"
        expect_secret_takes_no_longer("words known only from forgets")


def colleagues_preferences():
    """Ann's come just before Bob's in the store, and Cho's just after."""
    with Peer(["ann/pc", "bob/pc", "cho/pc"], DATA="preferences"):
        for name, choice in [("ann/pc", "block"), ("cho/pc", "pin")]:
            for n in range(10):
                changes = [prefer(SECRET, f"{it}-{n}", choice) for it in SPELLINGS]
                assert Device(name).push(changes) == "saved"
        expect_secret_takes_no_longer("colleagues' preferences")


def time_empty_pulls(device, cursor, mine):
    seconds, page = device.time(100, type="pull", after=cursor, mine=mine)
    assert not (page["habits"] or page["withdrawn"] or page["preferences"] or page["more"])
    return seconds


def expect_pull_takes_no_longer(kind, sender, changes):
    """Compares Bob's pulls from before the hidden changes with his pulls from after them."""
    bob = Device("bob/pc")
    before = bob.pull_all().cursor
    assert Device(sender).push(changes) == "saved"
    after = bob.pull_all(before).cursor
    for mine in [False, True]:
        rounds = [[time_empty_pulls(bob, it, mine) for it in [before, after]] for _ in range(200)]
        secret, other = map(min, zip(*rounds))
        print(f"pulls past {kind}: {secret * 1000:.2f} ms, against {other * 1000:.2f} ms", flush=True)
        assert secret < 1.5 * other


def pulls_past_hidden_changes():
    marks, uses = [private(SECRET, it) for it in SPELLINGS], [use(SECRET, it, 1) for it in SPELLINGS]
    with Peer(["ann/pc", "bob/pc", "cho/pc"], DATA="pulls"):
        ann = Device("ann/pc")
        assert ann.push(uses) == "saved"
        habits = Device("cho/pc").pull_all().habits
        assert ann.push(marks) == "saved"
        again = [use(SECRET, it, 2) for it in SPELLINGS]
        expect_pull_takes_no_longer("withdrawn words that are used again", "ann/pc", again)
        expect_pull_takes_no_longer("private words", "cho/pc", marks)
        blocks = [prefer(SECRET, it, "block") for it in SPELLINGS]
        expect_pull_takes_no_longer("preferences", "ann/pc", blocks)

    with Peer(["bob/pc", "cho/pc"], DATA="pulls-after-a-loss"):
        forgets = [forget(habit) for habit in habits]
        expect_pull_takes_no_longer("words known only from forgets", "cho/pc", forgets)


private_words()
an_offices_private_words()
private_words_beside_shared_ones()
withdrawn_words()
words_known_only_from_forgets()
colleagues_preferences()
pulls_past_hidden_changes()
