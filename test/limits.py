#!/usr/bin/env python3
"""Runs the largest inputs that the limits allow through the built program."""
import os
import sys
import time
from concurrent.futures import ThreadPoolExecutor

sys.path.insert(0, os.path.join(os.path.dirname(__file__), "support"))
from peer import Candidate, Device, Peer, forget, prefer, private, spellings_of, use

MAX_COUNT = MAX_TURN = 1_000_000_000


def longest(number):
    """A text of 255 bytes."""
    return f"{number:06}" + "あ" * 83


def a_typist_fills_their_quota():
    with Peer(["ann/pc", "bob/pc"], DATA="quota"):
        ann = Device("ann/pc")
        for reading in range(200):
            changes = [use(longest(reading), longest(n), MAX_COUNT) for n in range(1000)]
            assert ann.push(changes) == "saved"
        assert ann.push([use("あ", "亜", 1)]) == "over_quota"
        assert Device("ann/pc").push([private(longest(0), longest(0))]) == "saved"

    with Peer(["ann/laptop", "bob/pc"], DATA="quota"):
        assert len(Device("ann/laptop").pull_all(mine=True).habits) == 200_000

        bob = Device("bob/pc")
        assert bob.pull_all(mine=True).habits == []
        habits = bob.pull_all().habits
        assert len(habits) == 199_999

        assert bob.push([forget(habit) for habit in habits[:1000]]) == "saved"
        assert bob.rank(longest(0)) == []
        assert len(bob.rank(longest(1))) == 999


def a_pull_gets_past_a_full_quota_of_private_words():
    with Peer(["ann/pc", "bob/pc"], DATA="private"):
        ann = Device("ann/pc")
        for reading in range(200):
            assert ann.push([private(f"{reading}", f"{n}") for n in range(1000)]) == "saved"
        bob = Device("bob/pc")
        assert bob.push([use("あ", "亜", 1)]) == "saved"

        page = bob.ask(type="pull")
        assert [habit["spelling"] for habit in page["habits"]] == ["亜"] and not page["more"]


def a_new_laptop_pulls_its_own_and_the_office_later():
    """The office has 50 typists, with 5,000 words each."""
    names = [f"typist-{n}/pc" for n in range(50)]
    with Peer([*names, "typist-7/laptop"], DATA="own"):
        devices = [Device(name) for name in names]
        for reading in range(5):
            changes = [use(f"{reading}", f"{n}", 1) for n in range(1000)]
            assert all(device.push(changes) == "saved" for device in devices)

        laptop = Device("typist-7/laptop")
        own = laptop.pull_all(mine=True)
        assert len(own.habits) == 5_000
        office = laptop.pull_all(own.cursor)
        assert len({habit["id"] for habit in office.habits}) == 250_000
        assert [habit for habit in office.habits if habit["typist"] == "typist-7"] == own.habits
        assert laptop.pull_all(office.cursor, mine=True).habits == []


def an_office_crowds_one_reading():
    names = [f"typist-{n}/pc" for n in range(100)]
    with Peer(names, DATA="office"), ThreadPoolExecutor(len(names)) as pool:

        def fill(name):
            return Device(name).push([use("こう", f"{name}{n}", MAX_COUNT) for n in range(1000)])

        assert set(pool.map(fill, names)) == {"saved"}
        for name, ranking in zip(names, pool.map(lambda it: Device(it).rank("こう"), names)):
            assert spellings_of(ranking) == sorted(f"{name}{n}" for n in range(1000))


def a_typist_fills_their_preferences():
    reading, spellings = longest(0), [longest(n) for n in range(10_000)]
    names = [f"typist-{n}/pc" for n in range(10)]

    def prefer_all(choice, turn, chosen):
        ann = Device("ann/pc")
        for first in range(0, len(chosen), 1000):
            changes = [prefer(reading, it, choice, turn) for it in chosen[first : first + 1000]]
            assert ann.push(changes) == "saved"

    with Peer([*names, "ann/pc"], DATA="preferences"):
        for n, name in enumerate(names):
            changes = [use(reading, it, MAX_COUNT) for it in spellings[n::10]]
            assert Device(name).push(changes) == "saved"
        prefer_all("pin", 1, spellings)
        assert spellings_of(Device("ann/pc").rank(reading)) == spellings[:1000]
        prefer_all("block", MAX_TURN, spellings[:-1])
        assert Device("ann/pc").push([prefer("あ", "亜", "none")]) == "over_quota"

    with Peer(["ann/laptop", "bob/pc"], DATA="preferences"):
        ann, bob = Device("ann/laptop"), Device("bob/pc")
        assert ann.rank(reading) == [Candidate(spellings[-1], 10_000, 0, MAX_COUNT, pinned=True)]
        pulled = ann.pull_all().preferences
        assert sorted(it["spelling"] for it in pulled) == spellings
        assert ann.pull_all(mine=True).preferences == pulled
        assert bob.pull_all().preferences == []
        assert spellings_of(bob.rank(reading)) == spellings[:1000]


def oversized_requests_are_refused():
    with Peer(["ann/pc"], DATA="oversized"):
        assert Device("ann/pc").push([use("あ", "亜", 1)] * 1001) == "bad_request"
        assert Device("ann/pc").push([use("あ", longest(0) + "x", 1)]) == "bad_request"
        assert Device("ann/pc").push([use("あ", "x" * (4 << 20), 1)]) == "bad_request"


for check in [
    a_typist_fills_their_quota,
    a_pull_gets_past_a_full_quota_of_private_words,
    a_new_laptop_pulls_its_own_and_the_office_later,
    an_office_crowds_one_reading,
    a_typist_fills_their_preferences,
    oversized_requests_are_refused,
]:
    started = time.monotonic()
    check()
    print(f"{check.__name__}: {time.monotonic() - started:.1f} s", flush=True)
