#!/usr/bin/env python3
"""Runs the built program with its memory full. slow/full.py has larger limits, and other words."""
import os
import sys

sys.path.insert(0, os.path.join(os.path.dirname(__file__), "support"))
import filling

filling.marks_are_saved_until_none_is("64M", seed=1)
filling.pushes_at_once_leave_the_spare_room("100M")
filling.a_full_peer_saves_single_marks("100M")
filling.a_full_peer_hides_or_blocks_a_word("100M")
filling.a_full_peer_starts_again("64M")
filling.a_full_peer_starts_again("64M", filling.longest_word, spare_room_too=True)
