#!/usr/bin/env python3
"""Runs the check of test/reuse.py that takes too long for every change. In an empty folder:

    PROGRAM=… PORT=… reuse.py
"""
import pathlib, sys

sys.dont_write_bytecode = True
sys.path.insert(0, str(pathlib.Path(__file__).resolve().parent.parent / "test"))
import reuse

reuse.thinned_places_are_used()
