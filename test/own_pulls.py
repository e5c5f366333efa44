#!/usr/bin/env python3
"""Pulls one typist's habits from the built program, in an office of 50 with 5,000 words each."""
import os
import sys

sys.path.insert(0, os.path.join(os.path.dirname(__file__), "support"))
from peer import Device, Peer, use


def a_new_laptop_pulls_its_own_and_the_office_later():
    names = [f"typist-{n}/pc" for n in range(50)]
    with Peer([*names, "typist-7/laptop"], DATA="own"):
        devices = [Device(name) for name in names]
        for reading in range(5):
            changes = [use(f"{reading}", f"{n}", 1) for n in range(1000)]
            assert all(device.push(changes) == "saved" for device in devices)

        laptop = Device("typist-7/laptop")
        own = laptop.pull_all(mine=True)
        assert len(own.habits) == 5_000
        office = laptop.pull_all(own.cursor)
        assert len({habit["id"] for habit in office.habits}) == 250_000
        assert [habit for habit in office.habits if habit["typist"] == "typist-7"] == own.habits
        assert laptop.pull_all(office.cursor, mine=True).habits == []


a_new_laptop_pulls_its_own_and_the_office_later()
