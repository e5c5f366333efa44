#!/usr/bin/env python3
"""Runs the built program with its memory full, with several memory limits and kinds of word.

Run it in an empty folder, with PROGRAM set to the built program and PORT to a free port.
"""
import os
import sys
import zlib

sys.path.insert(0, os.path.join(os.path.dirname(__file__), "..", "test", "support"))
import filling


def scattered_word(push, n):
    return f"よみ{zlib.crc32(f'{push}-{n}'.encode())}-{push}", "字"


for memory in ["64M", "100M", "128M", "256M"]:
    for word in [filling.short_word, scattered_word, filling.longest_word]:
        for spare_room_too in [False, True]:
            filling.a_full_peer_starts_again(memory, word, spare_room_too)
    filling.a_full_peer_saves_single_marks(memory)
    for seed in range(3):
        filling.marks_are_saved_until_none_is(memory, seed)
