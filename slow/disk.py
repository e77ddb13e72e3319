#!/usr/bin/env python3
"""Runs test/disk.py's checks at full size, which takes minutes. In an empty folder:

    PROGRAM=… PORT=… disk.py
"""
import pathlib, sys

sys.dont_write_bytecode = True
sys.path.insert(0, str(pathlib.Path(__file__).resolve().parent.parent / "test"))
import disk

disk.all_that_is_accepted_can_be_delivered(30, 2_000_000, at_least=200_000)
disk.a_disk_that_was_filled_can_be_cured(30, 2_000_000, seconds=60)
disk.readings_that_are_thinned_never_fill_it(64, 1_500_000, capacity=50_000)
