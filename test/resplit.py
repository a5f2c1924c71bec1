#!/usr/bin/env python3
"""A new alphabet is accepted even if it changes every story of the costliest library."""
import random
import string

from server import Server

rng = random.Random(1)
letters = list(string.ascii_lowercase)

with Server() as server:
    editor = server.editor
    editor.call("PUT", "/languages/wide", {"name": "Wide", "letters": letters}, 201)

    # No letter is repeated in a word, so nearly every byte of a story is a sound to save.
    for _ in range(500):
        text = " ".join("".join(rng.sample(letters[:-1], 15)) for _ in range(999)) + " yz"
        editor.publish("wide", text)

    child = editor.enrol("wide", sounds=letters)
    changed = {"name": "Wide", "letters": letters + ["yz"], "max_unreadable_percent": 0}
    editor.timed("add a pair", "PUT", "/languages/wide", changed)
    assert editor.call("GET", f"{child}/next")["sound"] == "yz"
