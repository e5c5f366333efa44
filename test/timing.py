#!/usr/bin/env python3
"""Times a colleague's rankings in the built program, to see if they give a secret away."""
import json
import os
import sys
import time

sys.path.insert(0, os.path.join(os.path.dirname(__file__), "support"))
from peer import Device, Peer, forget, prefer, private, use

SECRET, OTHER = "ひみつ", "ひみち"
SPELLINGS = [f"秘{n}" for n in range(1000)]


def time_rankings(device, reading, candidates):
    """Returns the seconds that a batch of 500 rankings takes. Each has to have these candidates."""
    batch = (json.dumps({"type": "rank", "reading": reading}).encode() + b"\n") * 500
    started = time.perf_counter()
    device.stream.write(batch)
    device.stream.flush()
    replies = [device.stream.readline() for _ in range(500)]
    seconds = time.perf_counter() - started
    [reply] = set(replies)
    assert json.loads(reply) == {"type": "ranking", "candidates": list(candidates)}
    return seconds


def expect_secret_takes_no_longer(kind, candidates=()):
    """Compares the fastest batches, taken in turns, since other work only ever adds time."""
    bob = Device("bob/pc")
    rounds = [[time_rankings(bob, it, candidates) for it in [SECRET, OTHER]] for _ in range(100)]
    secret, other = map(min, zip(*rounds))
    print(f"{kind}: {secret * 1000:.2f} ms, against {other * 1000:.2f} ms", flush=True)
    assert secret < 1.5 * other


def private_words():
    with Peer(["ann/pc", "bob/pc"], DATA="private"):
        ann = Device("ann/pc")
        assert ann.push([private(SECRET, spelling) for spelling in SPELLINGS]) == "saved"
        assert ann.push([use(SECRET, spelling, 1) for spelling in SPELLINGS]) == "saved"
        own = ann.ask(type="rank", reading=SECRET)["candidates"]
        assert [(it["spelling"], it["score"]) for it in own] == [
            (spelling, 1000) for spelling in sorted(SPELLINGS)
        ]
        expect_secret_takes_no_longer("private words")


def an_offices_private_words():
    names = [f"typist-{n}/pc" for n in range(50)]
    with Peer([*names, "bob/pc"], DATA="office"):
        for name in names:
            assert Device(name).push([private(SECRET, it) for it in SPELLINGS]) == "saved"
        expect_secret_takes_no_longer("an office's private words")


def private_words_beside_shared_ones():
    with Peer(["ann/pc", "bob/pc", "cho/pc"], DATA="mixed"):
        assert Device("ann/pc").push([private(SECRET, it) for it in SPELLINGS]) == "saved"
        for name in ["bob/pc", "cho/pc"]:
            assert Device(name).push([use(it, "語", 1) for it in [SECRET, OTHER]]) == "saved"
        shared = {"spelling": "語", "score": 11000, "personal": 1, "office": 1, "pinned": False}
        expect_secret_takes_no_longer("private words beside shared ones", [shared])


def withdrawn_words():
    with Peer(["ann/pc", "bob/pc"], DATA="withdrawn"):
        ann = Device("ann/pc")
        assert ann.push([use(SECRET, spelling, 1) for spelling in SPELLINGS]) == "saved"
        assert ann.push([private(SECRET, spelling) for spelling in SPELLINGS]) == "saved"
        expect_secret_takes_no_longer("withdrawn words")

    with Peer(["bob/pc"], DATA="withdrawn"):
        expect_secret_takes_no_longer("withdrawn words, after a restart")


def words_known_only_from_forgets():
    with Peer(["ann/pc", "cho/pc"], DATA="lost"):
        assert Device("ann/pc").push([use(SECRET, it, 1) for it in SPELLINGS]) == "saved"
        habits, _ = Device("cho/pc").pull_all()

    with Peer(["bob/pc", "cho/pc"], DATA="forgets"):
        assert Device("cho/pc").push([forget(habit) for habit in habits]) == "saved"
        expect_secret_takes_no_longer("words known only from forgets")


def colleagues_preferences():
    """Ann's come just before Bob's in the store, and Cho's just after."""
    with Peer(["ann/pc", "bob/pc", "cho/pc"], DATA="preferences"):
        for name, choice in [("ann/pc", "block"), ("cho/pc", "pin")]:
            for n in range(10):
                changes = [prefer(SECRET, f"{it}-{n}", choice) for it in SPELLINGS]
                assert Device(name).push(changes) == "saved"
        expect_secret_takes_no_longer("colleagues' preferences")


private_words()
an_offices_private_words()
private_words_beside_shared_ones()
withdrawn_words()
words_known_only_from_forgets()
colleagues_preferences()
